// A slow, plain model of the service, written from the spec. It calls none of the service's code.
// comparison.tests takes random steps in both, and compares them.

pub type Kind = village | water_system | tap | inspection

// An identity stands for a permanent id. It's the place of the record that was registered under it.
pub type Link = temporary(Text) | permanent(identity: Int) | unregistered | malformed

pub data Parent { kind: Kind, link: Link }

// What a record says. Only a tap uses `code` and `is_far`.
pub data Sample {
  temp_id: Text,
  kind: Kind?,
  has_bad_value: Bool = false,
  parents: List<Parent> = [],
  code: Text = "",
  is_far: Bool = false,
}

pub data Record { device: Int, sent: Sample, sample: Sample, identity: Int? = none }

// The records are in the order in which they arrived.
pub data Model { records: List<Record> = [] }

pub fn Model.find(self, device: Int, temp_id: Str) -> Int? {
  @records.find_where(record => record.device == device and record.sample.temp_id == temp_id)
}

// Returns what the service should call this upload of the record.
pub fn Model.upload(edit self, device: Int, sample: Sample) -> Str {
  if @find(device, sample.temp_id) is some(earlier) {
    return if @records[earlier].sent == sample { "repeat" } else { "conflict" }
  }

  @records.push(Record { device, sent: sample, sample })
  "new"
}

// This and `supply` return the status that the service should answer with.
pub fn Model.repair(edit self, device: Int, sample: Sample) -> Int {
  place = @find(device, sample.temp_id) else return 404
  if @records[place].identity is not none { return 409 }
  @records[place].sample = sample
  200
}

pub fn Model.supply(edit self, device: Int, sample: Sample) -> Int {
  if not @missing(device).has(sample.temp_id) { return 409 }
  _ = @upload(device, sample)
  201
}

// The temporary ids that the device's records refer to, and that haven't arrived.
pub fn Model.missing(self, device: Int) -> List<Text> {
  var found = List<Text>()
  for record in @records {
    for parent in record.sample.parents {
      if record.device == device
          and parent.link is :temporary(temp_id)
          and @find(device, temp_id) is none {
        found.push_unique(temp_id)
      }
    }
  }

  found
}

// Accepts one record at a time until none is left that can be, and returns their places. Taps wait
// for the others, so that of two with one code, the earlier upload wins.
pub fn Model.settle(edit self) -> List<Int> {
  var accepted = List<Int>()
  loop {
    next = @records.find_where(record => @is_ready(record) and record.sample.kind != :tap)
      else @records.find_where(record => @is_ready(record))
      else return accepted
    identity = @registered_tap(@records[next]) else next
    @records[next].identity = identity
    accepted.push(next)
  }
}

fn Model.is_ready(self, record: Record) -> Bool {
  record.identity is none
    and record.sample.kind is not none
    and not record.sample.has_bad_value
    and not @clashes(record)
    and record.sample.parents.all(parent => @parent_identity(record, parent) is not none)
}

fn Model.linked(self, device: Int, link: Link) -> Int? {
  match link {
    :temporary(temp_id) => @find(device, temp_id)
    :permanent(identity) => identity
    :unregistered | :malformed => none
  }
}

// Returns none unless the parent has been accepted, as the right kind.
pub fn Model.parent_identity(self, record: Record, parent: Parent) -> Int? {
  found = @records[try @linked(record.device, parent.link)]
  if found.sample.kind == parent.kind { found.identity } else { none }
}

// Returns the identity of the accepted tap that has this one's code.
fn Model.registered_tap(self, record: Record) -> Int? {
  if record.sample.kind != :tap { return none }
  @records
    .find_where(other => other.identity is not none and other.sample.code == record.sample.code)
    .map(place => @records[place].identity else panic("it's accepted"))
}

fn Model.clashes(self, record: Record) -> Bool {
  @registered_tap(record) is some(tap) and @records[tap].sample.is_far != record.sample.is_far
}
