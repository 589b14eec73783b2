// A slow, plain model of the service, written from the spec. It calls none of the service's code.
// main.tests takes random steps in both, and compares them.
import ./samples

// With so few names and codes, random records often refer to each other and collide.
pub type Name = a | b
pub type Code = k1 | k2

pub type Shape =
  | village
  | system(village: Name)
  | tap(village: Name, system: Name, code: Code, is_far: Bool)
  | inspection(tap: Name)

pub data Sample { name: Name, shape: Shape, flaw: Flaw }

// A misnamed record has a village's temporary id, whatever its kind.
pub type Flaw = sound | bad_value | misnamed

pub fn Sample.temp_id(self) -> Text {
  prefix = match @shape {
    :village => "v"
    :system(_) => "s"
    :tap(_, _, _, _) => "t"
    :inspection(_) => "i"
  }

  "{if @flaw == :misnamed { "v" } else { prefix }}{@name.name}"
}

pub fn Sample.body(self) -> Text {
  (id, is_bad) = (@temp_id(), @flaw == :bad_value)
  match @shape {
    :village => samples.village(id, if is_bad { "" } else { "Sikles" })
    :system(village) =>
      samples.water_system(id, "v{village.name}", if is_bad { "" } else { "well" })
    :tap(village, system, code, is_far) => {
      latitude = if is_bad { 0.0 } else if is_far { 29.0 } else { 28.0 }
      samples.tap(id, "v{village.name}", "s{system.name}", code.name, latitude)
    }
    :inspection(tap) =>
      samples.inspection(id, "t{tap.name}", if is_bad { "" } else { "2020-01-01" })
  }
}

// `identity` stands for a permanent id.
pub data Record { device: Int, temp_id: Text, sent: Text, sample: Sample, identity: Int? = none }

pub data Model { records: List<Record> = [] }

// Returns what the service should call this upload of the record.
pub fn Model.upload(edit self, device: Int, sample: Sample) -> Str {
  temp_id = sample.temp_id()
  if @find(device, temp_id) is some(earlier) {
    return if earlier.sent == sample.body() { "repeat" } else { "conflict" }
  }

  @records.push(Record { device, temp_id, sent: sample.body(), sample })
  "new"
}

pub fn Model.find(self, device: Int, temp_id: Str) -> read Record? {
  @records.first_where(record => record.device == device and record.temp_id == temp_id)
}

// Accepts one record at a time until none is left that can be. Taps go last but for inspections, so
// that of two with one code, the earlier upload wins. Returns how many it accepted.
pub fn Model.settle(edit self) -> Int {
  var count = 0
  loop {
    next = @records.find_where(
      record => @is_ready(record) and record.sample.shape is not :tap(_, _, _, _)
    )
      else @records.find_where(record => @is_ready(record))
      else return count
    identity = @registered_tap(@records[next])?.identity else some(next)
    @records[next].identity = identity
    count += 1
  }
}

fn Model.is_ready(self, record: Record) -> Bool {
  if record.identity is not none or record.sample.flaw == :bad_value { return false }

  match record.sample.shape {
    :village => true
    :system(village) => @accepted_shape(record.device, "v{village.name}") is some(:village)
    :inspection(tap) => @accepted_shape(record.device, "t{tap.name}") is not none
    :tap(village, system, _, is_far) => {
      if @registered_tap(record)?.sample.shape is some(:tap(_, _, _, other_is_far))
          and other_is_far != is_far {
        return false
      }

      @accepted_shape(record.device, "v{village.name}") is some(:village)
        and @accepted_shape(record.device, "s{system.name}") is not none
    }
  }
}

fn Model.accepted_shape(self, device: Int, temp_id: Str) -> Shape? {
  record = try @find(device, temp_id)
  if record.identity is none { none } else { record.sample.shape }
}

fn Model.registered_tap(self, record: Record) -> read Record? {
  :tap(_, _, code, _) = record.sample.shape else return none
  @records.first_where(other => {
    other.identity is not none
      and other.sample.shape is :tap(_, _, other_code, _)
      and other_code == code
  })
}
