// A slow, plain model of the service, written from the spec. It calls none of the service's code.
// comparison.tests takes random steps in both, and compares them.
import unicode

// `spoiled_field` is the one that's wrong in a sample that has a bad value.
pub table Kind | spoiled_field: Str {
  village      | "name"
  water_system | "source"
  tap          | "latitude"
  inspection   | "inspected_on"
}

// An identity stands for a permanent id. It's the place of the record that was registered under it.
pub type Link = temporary(Text) | permanent(identity: Int) | unregistered | malformed

pub data Parent { kind: Kind, link: Link }

pub fn Kind.parent_kinds(self) -> List<Kind> {
  match self {
    :village => []
    :water_system => [:village]
    :tap => [:village, :water_system]
    :inspection => [:tap]
  }
}

// What a record says. Only a tap uses `code` and `steps_north`. A step is about 90 m.
pub data Sample {
  temp_id: Text,
  kind: Kind?,  // It's none if it's misspelled.
  has_bad_value: Bool = false,
  parents: List<Parent> = [],
  code: Text = "",
  steps_north: Int = 0,
  name: Text = "Sikles",
}

fn are_near(a: Sample, b: Sample) -> Bool { (a.steps_north - b.steps_north).abs() <= 1 }

// The letters and the numbers on a plate, in order. A number ends at anything but a digit.
pub fn read_plate(typed: Str) -> List<Text> {
  var spaced = ""
  for character in typed.upper_ascii().replace("-", " ").chars {
    spaced.add(
      if unicode.digit_value(character) is some(digit) { "{digit}" } else { " {character} " }
    )
  }

  spaced.words().map(word => Text(word))
}

// The code that the registry shows, which has a hyphen just where two numbers meet.
pub fn shown_code(typed: Str) -> Text {
  var code = ""
  for part in read_plate(typed) {
    if code.bytes.last() is some(last) and last.is_digit() and part[0].is_digit() { code.add("-") }
    code.add(part)
  }

  code
}

// The kind whose fields it has, however that's spelled.
pub fn Sample.meant_kind(self) -> Kind {
  Kind.all.first_where(kind => kind.parent_kinds() == @parents.map(parent => parent.kind))
    else panic("it has some kind's parents")
}

pub data Record {
  device: Int,
  sent: Sample,
  sample: Sample,
  leftovers: List<Parent> = [],  // A repair leaves the fields of the record's earlier kinds.
  identity: Int? = none,
  is_disputed: Bool = false,   // It's an inspection that may be of another tap than it refers to.
  is_discarded: Bool = false,  // It stays in the list, so that the others keep their places.
}

pub fn Record.belongs_to(self, device: Int) -> Bool { @device == device and not @is_discarded }

// Something that a device has uploaded. It's gone once the record with its temporary id is
// discarded.
pub data Version { device: Int, sample: Sample, is_conflict: Bool, is_gone: Bool = false }

// The records are in the order in which they arrived, and so are the merges. Each of those has the
// identity that was kept at the time.
pub data Model {
  records: List<Record> = [],
  merges: Map<Int, Int> = Map(),
  versions: List<Version> = [],
}

pub fn Model.find(self, device: Int, temp_id: Str) -> Int? {
  @records.find_where(record => record.belongs_to(device) and record.sample.temp_id == temp_id)
}

// Returns what the service should call each of the batch's records.
pub fn Model.upload(edit self, device: Int, sent: [Sample]) -> List<Text> {
  first_new = @records.size
  var arrivals = List<Text>()
  for sample in sent { arrivals.push(@receive(device, sample)) }

  for index, other in sent {
    if arrivals[index] != "conflict" { continue }
    stored = copy @records[@find(device, other.temp_id) else panic("it has a conflict")].sample
    if stored.kind == :tap
        and other.kind == :tap
        and shown_code(stored.code) != shown_code(other.code) {
      for edit record in @records[first_new..] {
        if record.sample.kind == :inspection
            and record.sample.parents[0].link == :temporary(other.temp_id) {
          record.is_disputed = true
        }
      }
    }
  }

  arrivals
}

fn Model.receive(edit self, device: Int, sample: Sample) -> Str {
  earlier = @find(device, sample.temp_id)
  is_repeat = earlier is some(place) and @records[place].sent == sample
  if @versions.any(
    version => version.device == device and version.sample == sample and version.is_gone
  ) {
    return if is_repeat { "repeat" } else { "rejected" }
  }

  @versions.push_unique(Version {
    device,
    sample,
    is_conflict: earlier is not none and not is_repeat,
  })

  if earlier is not none {
    return if is_repeat { "repeat" } else { "conflict" }
  }

  @records.push(Record { device, sent: sample, sample })
  "new"
}

pub fn Model.conflicts(self, device: Int, temp_id: Str) -> Int {
  @versions.count(version => {
    version.device == device
      and version.sample.temp_id == temp_id
      and version.is_conflict
      and not version.is_gone
  })
}

// Returns the status that the service should answer with, and the code of a 409.
pub fn Model.discard(edit self, device: Int, temp_id: Str, agreed: Int) -> (Int, Text?) {
  place = @find(device, temp_id) else return (404, none)
  if @records[place].identity is not none { return (409, "already_accepted") }
  if @conflicts(device, temp_id) > agreed { return (409, "has_conflicts") }
  @records[place].is_discarded = true
  for edit version in @versions {
    if version.device == device and version.sample.temp_id == temp_id { version.is_gone = true }
  }

  (204, none)
}

// Returns the status that the service should answer with.
pub fn Model.repair(edit self, device: Int, sample: Sample) -> Int {
  place = @find(device, sample.temp_id) else return 404
  edit record = @records[place]
  if record.identity is not none { return 409 }
  record.leftovers = (record.sample.parents + record.leftovers).filter(earlier => {
    sample.parents.all(parent => parent.kind != earlier.kind)
  })

  record.sample = sample
  record.is_disputed = false
  200
}

pub type Refusal = conflict(code: Text) | faulty(fields: List<Text>)

// Returns none if it's stored.
pub fn Model.supply(edit self, device: Int, sample: Sample) -> Refusal? {
  if @find(device, sample.temp_id) is not none { return :conflict("not_missing") }
  if not @missing(device).has(sample.temp_id) { return :conflict("not_awaited") }
  if sample.kind is some(kind) and not @needs(device, sample.temp_id, kind) {
    return :conflict("wrong_kind")
  }

  var trial = copy self
  trial.records.push(Record { device, sent: sample, sample })
  fields = trial.problems(trial.records[@records.size])
  if not fields.is_empty() { return :faulty(fields) }
  self = trial
  none
}

// Whether one of the device's records refers to `temp_id` as a `kind`.
fn Model.needs(self, device: Int, temp_id: Str, kind: Kind) -> Bool {
  @records.any(child => {
    child.belongs_to(device)
      and child.sample.kind is not none
      and child.sample.parents.has(Parent { kind, link: :temporary(temp_id) })
  })
}

// The temporary ids that the device's records refer to, and that haven't arrived.
pub fn Model.missing(self, device: Int) -> List<Text> {
  var found = List<Text>()
  for record in @records {
    for parent in record.sample.parents {
      if record.belongs_to(device)
          and record.sample.kind is not none
          and parent.link is :temporary(temp_id)
          and @find(device, temp_id) is none {
        found.push_unique(temp_id)
      }
    }
  }

  found
}

// Accepts one record at a time until none is left that can be, and returns their places. Taps wait
// for the others, so that of two with one code, the earlier upload wins.
pub fn Model.settle(edit self) -> List<Int> {
  var accepted = List<Int>()
  loop {
    next = @records.find_where(record => @is_ready(record) and record.sample.kind != :tap)
      else @records.find_where(record => @is_ready(record))
      else return accepted
    identity = @registered_tap(@records[next]) else next
    @records[next].identity = identity
    accepted.push(next)
  }
}

fn Model.is_ready(self, record: Record) -> Bool {
  record.identity is none
    and not record.is_discarded
    and record.sample.kind is not none
    and not record.sample.has_bad_value
    and not record.is_disputed
    and not @clashes(record)
    and record.sample.parents.all(parent => @parent_identity(record, parent) is not none)
}

fn Model.linked(self, device: Int, link: Link) -> Int? {
  match link {
    :temporary(temp_id) => @find(device, temp_id)
    :permanent(identity) => identity
    :unregistered | :malformed => none
  }
}

// Returns none unless the parent has been accepted, as the right kind.
pub fn Model.parent_identity(self, record: Record, parent: Parent) -> Int? {
  found = @records[try @linked(record.device, parent.link)]
  if found.sample.kind == parent.kind { found.identity } else { none }
}

// Returns where the identity of the accepted tap that has this one's code leads.
fn Model.registered_tap(self, record: Record) -> Int? {
  if record.sample.kind != :tap { return none }
  @records
    .find_where(other => {
      other.identity is not none and read_plate(other.sample.code) == read_plate(record.sample.code)
    })
    .map(place => @leads_to(@records[place].identity else panic("it's accepted")))
}

fn Model.clashes(self, record: Record) -> Bool {
  @registered_tap(record) is some(tap) and not are_near(@records[tap].sample, record.sample)
}

// ## Merges

pub fn Model.leads_to(self, identity: Int) -> Int {
  @leads_to(@merges.get(identity) else return identity)
}

pub fn Model.listed(self, kind: Kind) -> List<Int> {
  List.filled_by(@records.size, place => place).filter(place => {
    @records[place].identity == place
      and @records[place].sample.kind == kind
      and not @merges.has(place)
  })
}

// Where the accepted record's parent of that kind leads, if it has one.
pub fn Model.under(self, record: Record, kind: Kind) -> Int? {
  parent = try record.sample.parents.first_where(each => each.kind == kind)
  @leads_to(@parent_identity(record, parent) else panic("its parents are accepted"))
}

// Returns the status that the service should answer with, and the code of a conflict.
pub fn Model.merge(edit self, kind: Kind, id: Int, into: Int) -> (Int, Text?) {
  if @records[id].sample.kind != kind or @records[into].sample.kind != kind { return (404, none) }
  kept = @leads_to(into)
  if @merges.has(id) {
    return if @leads_to(id) == kept { (200, none) } else { (409, "already_merged") }
  }

  if kept == id { return (409, "same_entry") }
  if kind == :tap and not are_near(@records[id].sample, @records[kept].sample) {
    return (409, "too_far")
  }

  @merges[id] = kept
  (200, none)
}

// Returns the groups of two or more that have one name. All villages are in one district.
pub fn Model.same_names(self, kind: Kind) -> List<List<Int>> {
  groups = @listed(kind).group_by(identity => {
    (@records[identity].sample.name.upper_ascii(), @under(@records[identity], :village) else -1)
  })

  groups.values().filter(group => group.size > 1)
}

pub fn Model.sharing_taps(self, kind: Kind) -> List<List<Int>> {
  var pairs = List<List<Int>>()
  for record in @records {
    if record.sample.kind == :tap and record.identity is some(identity) {
      both = [copy record, copy @records[@leads_to(identity)]].filter_map(tap => @under(tap, kind))
      if both[0] != both[1] { pairs.push_unique(both.sorted()) }
    }
  }

  pairs
}

// ## Why a record is held

// A parent that's missing, or whose kind can't be read, may yet turn out to be the right one.
fn Model.is_wrong(self, record: Record, parent: Parent) -> Bool {
  place = @linked(record.device, parent.link) else return parent.link is not :temporary(_)
  @records[place].sample.kind is some(kind) and kind != parent.kind
}

// The fields that have a problem, sorted. An accepted record is final, even if a merge has since
// put its code too far from it.
pub fn Model.problems(self, record: Record) -> List<Text> {
  if record.identity is not none { return [] }
  var fields = List<Text>()
  kind = record.sample.kind else return ["kind"]
  if record.sample.has_bad_value { fields.push(kind.spoiled_field) }
  if not record.sample.has_bad_value and @clashes(record) { fields.push("code") }
  if record.is_disputed { fields.push("tap") }
  for parent in record.sample.parents {
    if @is_wrong(record, parent) { fields.push(parent.kind.name) }
  }

  fields.sorted()
}

// The temporary ids of the parents that it's waiting for.
pub fn Model.awaited(self, record: Record) -> List<Text> {
  if record.sample.kind is none { return [] }
  record.sample.parents.filter_map(parent => {
    :temporary(temp_id) = parent.link else return none
    if @is_wrong(record, parent) or @parent_identity(record, parent) is not none { return none }
    some(copy temp_id)
  })
}

// ## The ranking

pub data Advice { device: Int, temp_id: Text, action: Text, frees: Int, blocks: Int }

// Tries each repair on a copy of the whole model. The best come first.
pub fn Model.ranking(self, devices: [Int]) -> List<Advice> {
  var found = List<Advice>()
  for device in devices {
    for record in @records {
      if record.belongs_to(device) and not @problems(record).is_empty() {
        found.push(@advice(device, record.sample.temp_id, "repair"))
      }
    }

    for temp_id in @missing(device) { found.push(@advice(device, temp_id, "supply")) }
  }

  found.sorted_by(each => (-each.frees, -each.blocks, each.device, each.temp_id[..]))
}

fn Model.advice(self, device: Int, temp_id: Str, action: Str) -> Advice {
  frees =
    Kind.all.filter_map(kind => @frees(device, temp_id, kind)).max() else panic("it has a kind")
  blocks = @records.count(record => record.belongs_to(device) and @depends_on(record, temp_id))
  Advice { device, temp_id, action, frees, blocks }
}

fn Model.depends_on(self, record: Record, temp_id: Str) -> Bool {
  for awaited in @awaited(record) {
    if awaited == temp_id { return true }
    if @find(record.device, awaited) is some(place) and @depends_on(@records[place], temp_id) {
      return true
    }
  }

  false
}

// How many records would be accepted if this one were a `kind` with no problems of its own. Returns
// none if the ranking wouldn't suppose that kind.
pub fn Model.frees(self, device: Int, temp_id: Str, kind: Kind) -> Int? {
  var ideal = Sample { temp_id, kind, code: "a code of its own" }
  if @find(device, temp_id) is some(place) {
    record = @records[place]
    supposed = @supposed_kinds(record)
    if not supposed.is_empty() and not supposed.has(kind) { return none }
    ideal.parents = (record.sample.parents + record.leftovers).filter(parent => {
      (supposed.is_empty() or kind.parent_kinds().has(parent.kind))
        and not @is_wrong(record, parent)
        and @linked(device, parent.link) != place
    })
  }

  var trial = copy self
  if trial.repair(device, ideal) == 404 { _ = trial.supply(device, ideal) }
  trial.settle().size
}

// A repair keeps a record's kind. A misspelled one may become any that others need.
fn Model.supposed_kinds(self, record: Record) -> List<Kind> {
  if record.sample.kind is some(own) { return [own] }
  Kind.all.filter(kind => @needs(record.device, record.sample.temp_id, kind))
}
