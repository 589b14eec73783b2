// A row of the table `record`, and how its content is read.
import json
import sql { Row }
import uuid { Uuid }
import ./access { Device }
import ./batch { Entry }
import ./survey { Dispute, Draft, Kind, RecordKey }

// A record is held until it has a permanent id.
pub data Stored is Row {
  device_id: Int,
  temp_id: Text,
  is_uploaded: Bool = true,  // It's false if it was supplied, until it's sent while it's held.
  content: Text,
  written_at: Moment,
  repaired_by: Int? = none,  // The coordinator who last changed it, or who supplied it.
  kind: Kind?,
  permanent_id: Uuid? = none,
  is_recognized: Bool = false,            // It's a tap that another record had already registered.
  dispute: json.AsText<Dispute>? = none,  // It holds an inspection until that's repaired.
}

// A statement that loads a backlog names these, since `*` would also fetch what was sent.
pub const columns: Sql = """
  device_id, temp_id, is_uploaded, content, written_at, repaired_by, kind, permanent_id,
  is_recognized, dispute
  """

pub fn new_record(device: Device, entry: Entry, now: Moment) -> Stored {
  Stored {
    device_id: device.id,
    temp_id: entry.temp_id,
    content: entry.content,
    written_at: now,
    kind: entry.kind,
  }
}

pub fn Stored.key(self) -> RecordKey {
  // Two devices' rows never have one key.
  claim result.device == @device_id and result.temp_id == @temp_id

  RecordKey { device: @device_id, temp_id: @temp_id }
}

pub fn parse(content: Str) -> json.Tree {
  json.Tree.read_json(content) else panic("a record's content is stored as JSON")
}

pub fn Stored.tree(self) -> json.Tree { parse(@content) }

pub fn Stored.draft(self) -> Draft {
  // Its references are those in its current content, and never to another device's temporary ids.
  claim every reference in result.references {
    survey.is_named_by(@tree().root().at(reference.kind.name), @device_id, reference.target)
  }

  claim if @dispute is not none { not result.problems.is_empty() }

  draft = survey.read(@tree().root(), @device_id, @written_at)
  if @dispute is some(dispute) { draft.with_dispute(dispute.value) } else { draft }
}

// `sent` is what the device first uploaded, which a repeat is compared with. A repair may have made
// the record far smaller since, so the quota doesn't bound it, and few may be loaded at a time.
pub data WithSent is Row { record: Stored, sent: Text }

// A record that's just being stored was sent as it is now.
pub fn WithSent.of_new(take record: Stored) -> WithSent {
  sent = copy record.content
  WithSent { record, sent }
}

// Anything else under its temporary id is a conflict, even what a repair has made the record.
pub fn WithSent.is_repeated_by(self, entry: Entry) -> Bool { @sent == entry.content }
