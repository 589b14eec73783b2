// Takes random steps in the server and in the plain model, and compares them after each.
import json { Json }
import random { Rng }
import uuid
import server/scenarios { Reply, TestClient }
import ./model { Kind, Link, Model, Parent, Sample }
import ./samples

type Comparison {
  admin: TestClient,
  devices: Map<Int, TestClient>,  // By their accounts' numbers.
  rng: Rng,
  expected: Model = Model {},
  // The permanent id that the server gave each of the model's identities.
  ids: Map<Int, Text> = Map(),
}

// Generated lists are mostly too short to build a chain of four records, so draw from a seed.
pub fn run(admin: TestClient, devices: Map<Int, TestClient>, seed: u64) {
  var both = Comparison { admin, devices, rng: random.new(seed) }
  for _ in 0..24 {
    device = both.pick(devices.keys())
    match both.rng.below(5) {
      0 | 1 => both.upload(device)
      2 | 3 => both.repair(device)
      else => both.supply(device)
    }

    both.compare_records()
  }
}

// ## Drawing records
// With so few temporary ids and codes, they often refer to each other and collide.

fn Comparison.pick<T: Copy + Owned>(edit self, choices: [T]) -> T {
  copy choices[@rng.below(choices.size)]
}

fn Comparison.one_in(edit self, chances: Int) -> Bool { @rng.below(chances) == 0 }

// A temporary id begins with its kind's initial, except now and then.
fn Comparison.draw_temp_id(edit self, kind: Kind) -> Text {
  named_for = if @one_in(15) { @pick(Kind.all) } else { kind }
  "{named_for.name[..1]}{@rng.below(3)}"
}

fn Comparison.draw_link(edit self, kind: Kind) -> Link {
  if @one_in(20) { return @pick([Link.unregistered, :malformed]) }

  any_kind_will_do = @one_in(4)
  registered = @ids.keys().filter(identity => {
    any_kind_will_do or @expected.records[identity].sample.kind == kind
  })

  if not registered.is_empty() and @one_in(4) { return :permanent(@pick(registered)) }
  :temporary(@draw_temp_id(kind))
}

fn Comparison.draw_sample(edit self, temp_id: Str, kind: Kind) -> Sample {
  if @one_in(15) { return Sample { temp_id, kind: none } }

  parent_kinds: List<Kind> = match kind {
    :village => []
    :water_system => [:village]
    :tap => [:village, :water_system]
    :inspection => [:tap]
  }

  var sample = Sample { temp_id, kind, has_bad_value: @one_in(4) }
  for parent in parent_kinds {
    sample.parents.push(Parent { kind: parent, link: @draw_link(parent) })
  }

  if kind == :tap {
    sample.code = "K{@rng.below(2)}"
    sample.is_far = not sample.has_bad_value and @one_in(3)
  }

  sample
}

// It's mostly of the kind that its temporary id suggests.
fn Comparison.draw_sample_for(edit self, temp_id: Str) -> Sample {
  suggested = Kind.all.first_where(kind => kind.name[0] == temp_id[0]) else panic("it was drawn")
  kind = if @one_in(6) { @pick(Kind.all) } else { suggested }
  @draw_sample(temp_id, kind)
}

fn Comparison.body(self, sample: Sample) -> Text {
  (temp_id, is_bad) = (sample.temp_id, sample.has_bad_value)
  links = sample.parents.map(parent => match parent.link {
    :temporary(name) => copy name
    :permanent(identity) => copy @ids[identity]
    :unregistered => "{uuid.max_value}"
    :malformed => Text("no/good")
  })

  match sample.kind else return json.object().text("temp_id", temp_id).text("kind", "?").finish() {
    :village => samples.village(temp_id, if is_bad { "" } else { "Sikles" })
    :water_system => samples.water_system(temp_id, links[0], if is_bad { "" } else { "well" })
    :tap => {
      latitude = if is_bad { 0.0 } else if sample.is_far { 29.0 } else { 28.0 }
      samples.tap(temp_id, links[0], links[1], sample.code, latitude)
    }
    :inspection => samples.inspection(temp_id, links[0], if is_bad { "" } else { "2020-01-01" })
  }
}

// ## Steps

data Shown is Json {
  device_id: Int,
  temp_id: Text,
  status: Text,
  id: Text?,
  problems: List<json.Tree>,
  waiting_for: List<json.Tree>,
}

data Arrival is Json { upload: Text }

fn list_in<T: Json + Owned>(reply: Reply, member: Str) -> List<T> {
  json.decode<List<T>>(reply.json_at(member))
}

fn Comparison.upload(edit self, device: Int) {
  var sent = List<Sample>()
  for _ in 0..=@rng.below(6) {
    earlier = @expected.records.filter(record => record.device == device)
    if not earlier.is_empty() and @one_in(6) {
      sent.push(@pick(earlier).sent)
    } else {
      kind = @pick(Kind.all)
      sent.push(@draw_sample(@draw_temp_id(kind), kind))
    }
  }

  bodies = sent.map(sample => @body(sample))
  reply = @devices[device].post("/batches", "\{\"records\": [{bodies.join(", ")}]}")
  arrivals = sent.map(sample => Text(@expected.upload(device, sample)))
  expect list_in<Arrival>(reply, "records").map(each => copy each.upload) == arrivals
  _ = @expected.settle()
}

// Either mends a bad value, or gives the record new content, with any kind and references.
fn Comparison.repair(edit self, device: Int) {
  held = @expected.records.filter(record => record.device == device and record.identity is none)
  faulty = held.filter(record => record.sample.has_bad_value)
  if not faulty.is_empty() and @one_in(2) { return @mend_value(device, @pick(faulty).sample) }

  temp_id = if held.is_empty() or @one_in(8) {
    @draw_temp_id(@pick(Kind.all))
  } else {
    @pick(held).sample.temp_id
  }

  sample = @draw_sample_for(temp_id)
  reply = @admin.patch("/devices/{device}/records/{temp_id}", @body(sample))
  @compare_outcome(reply, @expected.repair(device, sample))
}

data Suggestion is Json { temp_id: Text, frees: Int, problems: List<json.Tree> }

// Checks that the ranking had foreseen how much that frees.
fn Comparison.mend_value(edit self, device: Int, faulty: Sample) {
  best = list_in<Suggestion>(@admin.get("/repairs?device_id={device}"), "items")
  foreseen = best.first_where(each => each.temp_id == faulty.temp_id)
    else panic("a faulty record isn't in the ranking")

  sample = Sample { ..copy faulty, has_bad_value: false }
  reply = @admin.patch("/devices/{device}/records/{sample.temp_id}", @body(sample))
  @compare_outcome(reply, @expected.repair(device, sample))

  // The ranking supposes that a repair leaves no problem, but this one may leave some.
  if reply.int_at("record.problems.size") == 0 {
    expect foreseen.frees == reply.int_at("released.size")
  }
}

fn Comparison.supply(edit self, device: Int) {
  missing = @expected.missing(device)
  temp_id = if missing.is_empty() or @one_in(5) {
    @draw_temp_id(@pick(Kind.all))
  } else {
    @pick(missing)
  }

  sample = @draw_sample_for(temp_id)
  reply = @admin.post("/devices/{device}/records/{temp_id}", @body(sample))
  @compare_outcome(reply, @expected.supply(device, sample))
}

// ## What's compared

fn Comparison.compare_outcome(edit self, reply: Reply, status: Int) {
  expect reply.status() == status
  freed = @expected.settle()
  if status < 300 { expect reply.int_at("released.size") == freed.size }
}

// The same records are accepted in both, the same ones share an id, and no id has changed.
fn Comparison.compare_records(edit self) {
  listed = list_in<Shown>(@admin.get("/records"), "items")
  expect listed.size == @expected.records.size

  for shown in listed {
    place = @expected.find(shown.device_id, shown.temp_id)
      else panic("the server has a record that nobody sent")
    identity = @expected.records[place].identity
    expect (shown.problems.size + shown.waiting_for.size == 0) == (identity is not none)
    expect shown.status == if identity is none { "held" } else { "accepted" }
    if identity is some(known) {
      id = shown.id else panic("an accepted record has no id")
      expect @ids.get_or_insert(known, id) == id
    }
  }

  lists = ["villages", "water-systems", "taps", "inspections"]
  expect Set.of(@ids.values()).size == @ids.size
  expect lists.sum(list => @admin.get("/{list}").int_at("items.size")) == @ids.size
}
