// The four kinds of record, and what makes their values good or bad. Reading a record never fails:
// whatever is wrong with it comes back as a list of problems, so that it can be held and repaired.
import json { Json, Node }
import sql { Row }
import time { Date }
import unicode
import uuid { Uuid }
import ./tap_site { Degrees, Latitude, Longitude, Site }

pub type Kind = village | water_system | tap | inspection
pub Kind is Json
pub Kind is Row

pub type TempId = Text where is_temp_id(it)

// These characters need no escaping in a path.
const temp_id_characters =
  ascii_set_where(c => c is 'a'..='z' | 'A'..='Z' | '0'..='9' | '-' | '_' | ':')

pub fn is_temp_id(text: Str) -> Bool {
  1 <= text.size <= 100 and text.bytes.all(byte => temp_id_characters.has(byte))
}

// A temporary id means nothing without the device that made it up, so they travel together.
pub data RecordKey { device: Int, temp_id: Text }

pub type Target = temporary(RecordKey) | permanent(Uuid)

// A record's field that refers to another is named for the kind that it needs.
pub data Reference { kind: Kind, target: Target }

pub type Source = spring | stream | well | borehole | rainwater
pub Source is Json
pub Source is Row

pub type Condition = working | leaking | dry | broken
pub Condition is Json
pub Condition is Row

pub data Village { name: Text, district: Text, households: Int? }
pub data WaterSystem { name: Text, source: Source }
pub data Inspection { inspected_on: Date, condition: Condition, notes: Text? }

pub type Values = village(Village) | water_system(WaterSystem) | tap(Site) | inspection(Inspection)

pub data Problem is Json { field: Text, message: Text }

// An inspection's batch had a conflict for the temporary id of its tap, with another code.
pub data Dispute { stored_code: Text, conflicting_code: Text }
pub Dispute is Json { is_saved = true }

// A record as far as it could be read. `values` is none if any of them is bad, and a reference that
// can't be read is a problem instead of being in `references`. Only this module can make one, which
// `read` does from a record, and `with_dispute` from another Draft.
pub type Draft {
  pub readonly kind: Kind?,
  pub readonly values: Values?,
  pub readonly references: List<Reference>,
  pub readonly problems: List<Problem>,
  // If its kind can't be read, these may become its references once that's repaired.
  pub readonly possible_references: List<Reference> = [],
  pub readonly is_disputed: Bool = false,
}
  // A record only refers to kinds that come before its own, so references can't form a cycle.
  where references.all(reference => kind is some(own) and Int(reference.kind) < Int(own))
  // Nothing is dropped without a problem to show for it, and no problem is made up.
  claim @problems.is_empty() == (is_whole(@kind, @values, @references) and not @is_disputed)

// It keeps its reference, which is what it means if a repair leaves that alone.
pub fn Draft.with_dispute(take self, dispute: Dispute) -> Draft {
  Dispute { stored_code, conflicting_code } = dispute
  message =
    "refers to tap {stored_code}, but its batch used that temporary id for {conflicting_code}"
  Draft { ..self, problems: @problems + [Problem { field: "tap", message }], is_disputed: true }
}

pub fn Draft.site(self) -> read Site? {
  if @values is some(:tap(site)) { site } else { none }
}

// A tap has a village of its own, since one system may serve several.
pub fn Kind.parents(self) -> List<Kind> {
  match self {
    :village => []
    :water_system => [:village]
    :tap => [:village, :water_system]
    :inspection => [:tap]
  }
}

pub fn kind_of(record: Node) -> Kind? { Kind.from_name(try record.at("kind").as_text()) }

// Returns none unless it's a tap with a valid code, whatever its other values are.
pub fn tap_code(record: Node) -> Text? {
  if kind_of(record) == :tap { plate_code(record.at("code")) } else { none }
}

// Reads a record that belongs to `device`. It's judged as of `written_at`, when it was uploaded or
// last repaired, so a bad date doesn't turn good by waiting.
pub fn read(record: Node, device: Int, written_at: Moment) -> Draft {
  claim result.kind == kind_of(record)

  // Each reference is to what its own field names, and a temporary id there is this device's.
  claim every reference in result.references {
    is_named_by(record.at(reference.kind.name), device, reference.target)
  }

  claim if result.values is some(values) { are_in_bounds(values, written_at) }

  var form = Form { record }
  message = "must be village, water_system, tap or inspection"
  kind = form.required("kind", message, _ => kind_of(record)) else return Draft {
    kind: none,
    values: none,
    references: [],
    problems: form.problems,
    possible_references: possible_references(record, device),
  }

  values = match kind {
    :village => form.village()
    :water_system => form.water_system()
    :tap => form.tap()
    :inspection => form.inspection(date_in_nepal(written_at))
  }

  var references = List<Reference>()
  for parent in kind.parents() {
    if form.target(parent, device) is some(target) {
      references.push(Reference { kind: parent, target })
    }
  }

  Draft { kind, values, references, problems: form.problems }
}

fn possible_references(record: Node, device: Int) -> List<Reference> {
  var form = Form { record }
  [Kind.village, :water_system, :tap].filter_map(kind => {
    some(Reference { kind, target: try form.target(kind, device) })
  })
}

// Nepal is 5 h 45 min ahead of UTC all year.
fn date_in_nepal(moment: Moment) -> Date { time.date(moment + 5h + 45m) }

// ## Reading fields
// Each kind reads all of its fields before it gives up, so that every problem is reported at once.

type Form { record: Node, problems: List<Problem> = [] }

fn Form.required<T: Owned>(edit self, field: Str, message: Str, parse: fn(Node) -> T?) -> T? {
  value = parse(@record.at(field))
  if value is none { @problems.push(Problem { field, message }) }
  value
}

// Returns `some(none)` if the field is null or left out, and none if it's bad.
fn Form.optional<T: Owned>(edit self, field: Str, message: Str, parse: fn(Node) -> T?) -> T?? {
  if not @record.at(field).has_value() { return some(none) }
  some(some(try @required(field, message, parse)))
}

fn Form.village(edit self) -> Values? {
  name = @name("name")
  district = @name("district")
  households = @optional("households", "must be a whole number from 0 to 100000", value => {
    // `decimal` is exact for any spelling, such as 4.2e1, but would also take a long one in quotes.
    if value.value() is not :number(_) { return none }
    some(value.decimal(0, 100_000, places: 0) catch _ { return none })
  })

  :village(Village { name: try name, district: try district, households: try households })
}

fn Form.water_system(edit self) -> Values? {
  name = @name("name")
  message = "must be spring, stream, well, borehole or rainwater"
  source = @required("source", message, value => Source.from_name(try value.as_text()))
  :water_system(WaterSystem { name: try name, source: try source })
}

fn Form.tap(edit self) -> Values? {
  message = "must have 1 to 32 letters and digits, and otherwise only spaces and hyphens"
  code = @required("code", message, plate_code)
  latitude = @required("latitude", "must be a number from 26.3 to 30.5, to be in Nepal", value => {
    Latitude.of(try degrees(value))
  })

  longitude = @required("longitude", "must be a number from 80 to 88.3, to be in Nepal", value => {
    Longitude.of(try degrees(value))
  })

  :tap(Site { code: try code, latitude: try latitude, longitude: try longitude })
}

// The bounds catch a phone whose clock was reset, and a Bikram Sambat year.
fn Form.inspection(edit self, today: Date) -> Values? {
  dates = "must be a date from 2000-01-01 to {today}"
  inspected_on = @required("inspected_on", dates, value => {
    date = try Date.parse(try value.as_text())
    if date.year >= 2000 and date <= today { some(date) } else { none }
  })

  conditions = "must be working, leaking, dry or broken"
  condition = @required("condition", conditions, value => Condition.from_name(try value.as_text()))
  notes = @optional("notes", "must be text of at most 2000 characters, with no NUL", value => {
    text = try value.as_text()
    if text.char_count() <= 2000 and not text.has(0) { some(Text(text)) } else { none }
  })

  :inspection(Inspection {
    inspected_on: try inspected_on,
    condition: try condition,
    notes: try notes,
  })
}

// These are Unicode's other line breaks, and what's left of a broken character.
fn is_unfit_for_name(character: Char) -> Bool {
  character is '\u{85}' | '\u{2028}' | '\u{2029}' | '\u{FFFD}'
}

// Unicode counts Hangul's blank fillers as letters, though they show nothing.
fn is_letter_or_digit(character: Char) -> Bool {
  (unicode.is_letter(character) or unicode.is_digit(character))
    and not unicode.is_default_ignorable(character)
}

fn Form.name(edit self, field: Str) -> Text? {
  message = "must be one line of 1 to 200 whole characters, with a letter or a digit"
  @required(field, message, value => {
    name = unicode.trim(try value.as_text())
    is_good = 1 <= name.char_count() <= 200
      and name.bytes.all(byte => byte >= ' ')
      and not name.char_list().any(is_unfit_for_name)
      and name.char_list().any(is_letter_or_digit)
    if is_good { some(Text(name)) } else { none }
  })
}

fn plate_code(value: Node) -> Text? { tap_site.normalize_code(try value.as_text()) }

fn degrees(value: Node) -> Degrees? { Degrees.from_float(try value.as_float(), :half_even) }

fn Form.target(edit self, kind: Kind, device: Int) -> Target? {
  @required(kind.name, "must be an object with either a temp_id or a permanent id", value => {
    (temp_id, id) = (value.at("temp_id"), value.at("id"))
    if temp_id.has_value() == id.has_value() { return none }
    if id.has_value() {
      return some(Target.permanent(try uuid.parse(try id.as_text())))
    }

    some(Target.temporary(RecordKey { device, temp_id: try TempId.of(try temp_id.as_text()) }))
  })
}

// ## The terms that the claims use

pub spec fn needs_parent(kind: Kind, parent: Kind) -> Bool {
  (kind, parent) is (:water_system, :village)
    | (:tap, :village)
    | (:tap, :water_system)
    | (:inspection, :tap)
}

// It has the values of its kind, and a reference to each parent that its kind needs.
pub spec fn is_whole(kind: Kind?, values: Values?, references: [Reference]) -> Bool {
  own = kind else return false
  found = values else return false
  kind_with(found) == own and every parent: Kind {
    if needs_parent(own, parent) {
      any reference in references { reference.kind == parent }
    }
  }
}

spec fn kind_with(values: Values) -> Kind {
  match values {
    :village(_) => :village
    :water_system(_) => :water_system
    :tap(_) => :tap
    :inspection(_) => :inspection
  }
}

pub spec fn is_named_by(field: Node, device: Int, target: Target) -> Bool {
  match target {
    :temporary(key) => key.device == device and field.at("temp_id").as_text() == key.temp_id
    :permanent(id) => field.at("id").as_text() is some(text) and uuid.parse(text) == id
  }
}

// These are the limits in NOTES.md. A position's are in its types.
spec fn are_in_bounds(values: Values, written_at: Moment) -> Bool {
  match values {
    :village(village) => is_name(village.name)
      and is_name(village.district)
      and if village.households is some(count) { 0 <= count <= 100_000 }
    :water_system(system) => is_name(system.name)
    :tap(site) => 1 <= site.code.bytes.count(byte => byte != '-') <= 32
    :inspection(inspection) => inspection.inspected_on.year >= 2000
      and inspection.inspected_on <= time.date(written_at + 345m)
      and if inspection.notes is some(notes) { notes.char_count() <= 2000 and not notes.has(0) }
  }
}

spec fn is_name(text: Str) -> Bool {
  1 <= text.char_count() <= 200
    and every byte in text.bytes { byte >= ' ' }
    and every character in text.char_list() {
      Int(character) is not (0x85 | 0x2028 | 0x2029 | 0xFFFD)
    }
    and any character in text.char_list() {
      (unicode.is_letter(character) or unicode.is_digit(character))
        and not unicode.is_default_ignorable(character)
    }
}
