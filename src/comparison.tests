// Takes random steps in the server and in the plain model, and compares them after each.
import json { Json }
import random { Rng }
import uuid
import server/scenarios { Reply, TestClient }
import ./audit
import ./model { Advice, Kind, Link, Model, Parent, Sample }
import ./samples

type Comparison {
  admin: TestClient,
  devices: Map<Int, TestClient>,  // By their accounts' numbers.
  rng: Rng,
  care: Int,  // How many times rarer each kind of fault is than in the most careless runs.
  expected: Model = Model {},
  // The permanent id that the server gave each of the model's identities.
  ids: Map<Int, Text> = Map(),
  saved: List<Change> = [],
  batches: List<(Int, List<Sample>)> = [],
}

// A repair, a supplied parent, a merge or a discard, and the first reply to it. `shows` is the
// place of the record that was repaired or supplied.
data Change {
  method: Text,
  path: Text,
  body: Text,
  key: Text,
  status: Int,
  released: List<Shown>,
  shows: Int? = none,
}

// Generated lists are mostly too short to build a chain of four records, so draw from a seed.
pub fn run(admin: TestClient, devices: Map<Int, TestClient>, seed: u64) {
  // Careless runs build up large backlogs, and careful ones get as far as registering taps.
  var both = Comparison { admin, devices, rng: random.new(seed), care: 1 + Int(seed % 3) }
  for _ in 0..24 {
    device = both.pick(devices.keys())
    match both.rng.below(5) {
      0 | 1 => both.upload(device)
      2 | 3 => both.repair(device)
      else => both.supply(device)
    }

    both.compare_all()
    if both.one_in(4) { both.merge() }
  }

  both.retry_changes()
}

// A merge seldom releases anything in the runs above. These begin with sound parents, and go on to
// register and merge many taps.
pub fn run_merges(admin: TestClient, devices: Map<Int, TestClient>, seed: u64) {
  var both = Comparison { admin, devices, rng: random.new(seed), care: 8 }
  for device in devices.keys() {
    both.upload_samples(
      device,
      ["v0", "v1", "w0", "w1", "w2", "w3"].map(id => both.draw_sample_for(id)),
    )
  }

  for _ in 0..12 {
    sent =
      [Kind.tap, :tap, :inspection].map(kind => both.draw_sample(both.draw_temp_id(kind), kind))
    both.upload_samples(both.pick(devices.keys()), sent)
    both.compare_all()
    both.merge()
  }

  both.retry_changes()
}

// These discard often, and send whole batches again.
pub fn run_discards(admin: TestClient, devices: Map<Int, TestClient>, seed: u64) {
  var both = Comparison { admin, devices, rng: random.new(seed), care: 1 + Int(seed % 3) }
  for _ in 0..8 {
    device = both.pick(devices.keys())
    both.upload(device)
    if both.one_in(2) { both.repair(device) } else { both.supply(device) }
    both.discard(device)
    both.compare_all()
    both.repeat_batch()
  }

  both.retry_changes()
  both.compare_all()
}

// These reuse two temporary ids for many taps, in batches that have inspections of them.
pub fn run_disputes(admin: TestClient, devices: Map<Int, TestClient>, seed: u64) {
  var both = Comparison { admin, devices, rng: random.new(seed), care: 2 }
  for device in devices.keys() {
    both.upload_samples(
      device,
      ["v0", "v1", "w0", "w1", "w2", "w3"].map(id => both.draw_sample_for(id)),
    )
  }

  for _ in 0..8 {
    device = both.pick(devices.keys())
    var sent = List<Sample>()
    for _ in 0..4 {
      tap_id = "t{both.rng.below(2)}"
      if both.one_in(2) {
        sent.push(both.draw_sample_for(tap_id))
      } else {
        drawn = both.draw_sample(both.draw_temp_id(:inspection), :inspection)
        sent.push(Sample { ..drawn, parents: [Parent { kind: :tap, link: :temporary(tap_id) }] })
      }
    }

    both.upload_samples(device, sent)
    match both.rng.below(5) {
      0 => both.repair(device)
      1 => both.supply(device)
      2 => both.discard(device)
      3 => both.merge()
      else => both.repeat_batch()
    }

    both.compare_all()
  }
}

// ## Drawing records
// With so few temporary ids and codes, they often refer to each other and collide.

fn Comparison.pick<T: Copy + Owned>(edit self, choices: [T]) -> T {
  copy choices[@rng.below(choices.size)]
}

fn Comparison.one_in(edit self, chances: Int) -> Bool { @rng.below(chances) == 0 }

fn Comparison.slips(edit self, one_in: Int) -> Bool { @one_in(one_in * @care) }

// A temporary id begins with its kind's initial, except now and then. Later kinds have more of
// them.
fn Comparison.draw_temp_id(edit self, kind: Kind) -> Text {
  named_for = if @slips(15) { @pick(Kind.all) } else { kind }
  "{named_for.name[..1]}{@rng.below(2 + 2 * Int(named_for))}"
}

fn Comparison.draw_link(edit self, kind: Kind) -> Link {
  if @slips(20) { return @pick([Link.unregistered, :malformed]) }

  any_kind_will_do = @slips(4)
  registered = @ids.keys().filter(identity => {
    any_kind_will_do or @expected.records[identity].sample.kind == kind
  })

  if not registered.is_empty() and @one_in(3) { return :permanent(@pick(registered)) }
  :temporary(@draw_temp_id(kind))
}

fn Comparison.draw_sample(edit self, temp_id: Str, kind: Kind) -> Sample {
  var sample = Sample { temp_id, kind, has_bad_value: @slips(4) }
  for parent in kind.parent_kinds() {
    sample.parents.push(Parent { kind: parent, link: @draw_link(parent) })
  }

  if kind == :tap {
    sample.code = @pick(["K1-2", "k 1 - २", "K12", "k-12", "K012"])  // These are three plates.
    if not sample.has_bad_value { sample.steps_north = @pick([0, 0, 1, 1, 2, 2, 1250]) }
  } else if kind != :inspection and not sample.has_bad_value {
    sample.name = @pick(["Sikles", "SIKLES", "Tangting"])
  }

  if @slips(10) { sample.kind = none }
  sample
}

// It's mostly of the kind that its temporary id suggests.
fn Comparison.draw_sample_for(edit self, temp_id: Str) -> Sample {
  suggested = Kind.all.first_where(kind => kind.name[0] == temp_id[0]) else panic("it was drawn")
  kind = if @slips(6) { @pick(Kind.all) } else { suggested }
  @draw_sample(temp_id, kind)
}

fn Comparison.body(self, sample: Sample) -> Text {
  (temp_id, is_bad) = (sample.temp_id, sample.has_bad_value)
  links = sample.parents.map(parent => match parent.link {
    :temporary(name) => copy name
    :permanent(identity) => copy @ids[identity]
    :unregistered => "{uuid.max_value}"
    :malformed => Text("no/good")
  })

  body = match sample.meant_kind() {
    :village => samples.village(temp_id, if is_bad { "" } else { sample.name })
    :water_system => samples.water_system(temp_id, links[0], if is_bad { "" } else { "well" })
      .replace("Upper", sample.name)
    :tap => {
      latitude = if is_bad { 0.0 } else { 28.0 + 0.0008 * F64(sample.steps_north) }
      samples.tap(temp_id, links[0], links[1], sample.code, latitude)
    }
    :inspection => samples.inspection(temp_id, links[0], if is_bad { "" } else { "2020-01-01" })
  }

  if sample.kind is none { body.replace(`"kind":"`, `"kind":"?`) } else { body }
}

// ## Steps

data Problem is Json { field: Text }
data Rejected is Json { index: Int }
data Awaited is Json { temp_id: Text, state: Text }

data Shown is Json {
  device_id: Int,
  temp_id: Text,
  kind: Text?,
  status: Text,
  id: Text?,
  merged_into: Text?,
  recognized: Bool,
  problems: List<Problem>,
  waiting_for: List<Awaited>,
  upload: Text?,
}

fn list_in<T: Json + Owned>(reply: Reply, member: Str) -> List<T> {
  json.decode<List<T>>(reply.json_at(member))
}

fn Comparison.upload(edit self, device: Int) {
  var sent = List<Sample>()
  for _ in 0..=@rng.below(6) {
    earlier = @expected.records.filter(record => record.device == device)
    if not earlier.is_empty() and @one_in(6) {
      sent.push(@pick(earlier).sent)
    } else {
      kind = @pick(Kind.all)
      sent.push(@draw_sample(@draw_temp_id(kind), kind))
    }
  }

  @upload_samples(device, sent)
}

fn Comparison.upload_samples(edit self, device: Int, sent: [Sample]) {
  bodies = sent.map(sample => @body(sample))
  reply = @devices[device].post("/batches", "\{\"records\": [{bodies.join(", ")}]}")
  stored_before = @expected.records.size
  @batches.push((device, copy sent))
  var stored = List<(Text, Text)>(), rejected = List<Rejected>()
  for index, arrival in @expected.upload(device, sent) {
    if arrival == "rejected" {
      rejected.push(Rejected { index })
    } else {
      stored.push((copy sent[index].temp_id, arrival))
    }
  }

  freed = @expected.settle()
  @compare_released(reply, freed.filter(place => place < stored_before))

  receipt = list_in<Shown>(reply, "records")
  expect receipt.size == stored.size and list_in<Rejected>(reply, "rejected") == rejected
  for index, shown in receipt {
    expect shown.device_id == device and shown.temp_id == stored[index].0
    expect shown.upload == stored[index].1
    @compare_record(shown)
  }
}

// Rule 1, whatever the model says.
fn Comparison.repeat_batch(edit self) {
  before = [@admin.get("/records").body, @admin.get("/conflicts").body]
  (device, sent) = @pick(copy @batches)
  @upload_samples(device, sent)
  expect [@admin.get("/records").body, @admin.get("/conflicts").body] == before
}

fn Comparison.send(self, method: Str, path: Str, body: Str, key: Str) -> Reply {
  @admin.with_header("idempotency-key", key).call(method, path, body)
}

fn Comparison.change(edit self, method: Str, device: Int, sample: Sample) -> Reply {
  @send_new(method, "/devices/{device}/records/{sample.temp_id}", @body(sample))
}

fn released_by(reply: Reply) -> List<Shown> {
  if reply.status() == 204 { [] } else { list_in<Shown>(reply, "released") }
}

// A refusal doesn't use up its key.
fn Comparison.send_new(edit self, method: Str, path: Str, body: Str) -> Reply {
  key = "k{@saved.size}"
  reply = @send(method, path, body, key)
  status = reply.status()
  if status < 300 {
    @saved.push(Change { method, path, body, key, status, released: released_by(reply) })
  }

  reply
}

// Whatever has happened since, a retry lists just what its change released, and changes nothing.
// Only where those ids lead may differ. If its record has been discarded, it gets 404.
fn Comparison.retry_changes(edit self) {
  for first in @saved {
    reply = @send(first.method, first.path, first.body, first.key)
    if first.shows is some(place) and @expected.records[place].is_discarded {
      expect reply.status() == 404
      continue
    }

    expect reply.status() == first.status
    expect released_by(reply) == first.released.map(shown => {
      Shown { ..copy shown, merged_into: @merged_into(@expected.records[@place_of(shown)]) }
    })
  }

  @compare_records()
}

// Either mends a value or a kind, or gives the record new content, with any kind and references.
fn Comparison.repair(edit self, device: Int) {
  held = @expected.records.filter(record => record.belongs_to(device) and record.identity is none)
  faulty = held.filter(record => record.sample.has_bad_value or record.sample.kind is none)
  if not faulty.is_empty() and @one_in(2) { return @mend(@pick(faulty)) }

  temp_id = if held.is_empty() or @one_in(8) {
    @draw_temp_id(@pick(Kind.all))
  } else {
    @pick(held).sample.temp_id
  }

  sample = @draw_sample_for(temp_id)
  reply = @change("PATCH", device, sample)
  @compare_outcome(reply, @expected.repair(device, sample))
}

// Checks that the ranking had foreseen how much that frees.
fn Comparison.mend(edit self, record: model.Record) {
  (device, faulty) = (record.device, record.sample)
  best = list_in<Suggestion>(@admin.get("/repairs?device_id={device}"), "items")
  foreseen = best.first_where(each => each.temp_id == faulty.temp_id)
    else panic("a faulty record isn't in the ranking")

  kind = faulty.meant_kind()
  sample = Sample { ..copy faulty, kind, has_bad_value: false }
  reply = @change("PATCH", device, sample)
  @compare_outcome(reply, @expected.repair(device, sample))

  // The ranking supposes that a repair leaves no problem, and gives the kind that it names. If it
  // names none, it can't tell a leftover field from one that the record needs.
  is_as_supposed = if foreseen.kind is some(name) {
    name == kind.name
  } else {
    record.leftovers.is_empty()
  }

  if reply.int_at("record.problems.size") == 0 and is_as_supposed {
    expect foreseen.frees == reply.int_at("released.size")
  }
}

fn Comparison.supply(edit self, device: Int) {
  missing = @expected.missing(device)
  temp_id = if missing.is_empty() or @one_in(5) {
    @draw_temp_id(@pick(Kind.all))
  } else {
    @pick(missing)
  }

  sample = @draw_sample_for(temp_id)
  reply = @change("POST", device, sample)

  // Whatever takes the temporary id from the device's own copy has no fault of its own.
  if reply.status() == 201 { expect reply.int_at("record.problems.size") == 0 }

  refusal = @expected.supply(device, sample) else return @compare_outcome(reply, 201)
  match refusal {
    :conflict(code) => expect reply.status() == 409 and reply.text_at("code") == code
    :faulty(fields) => {
      expect reply.status() == 400
      expect reply.text_at("error").split(';').map(part => Text(part.cut(':').0.trim())).sorted()
        == fields
    }
  }
}

// It's mostly a held record, and often the last that was repaired or supplied.
fn Comparison.discard(edit self, device: Int) {
  var held =
    @expected.records.filter(record => record.belongs_to(device) and record.identity is none)
  if @saved.last()?.shows is some(place) and @one_in(2) { held = [copy @expected.records[place]] }
  temp_id = if held.is_empty() or @one_in(5) {
    @draw_temp_id(@pick(Kind.all))
  } else {
    @pick(held).sample.temp_id
  }

  // A coordinator who agrees to lose too few conflicts goes on to agree to more.
  most = @expected.conflicts(device, temp_id) + 1
  for agreed in @rng.below(most + 1)..=most {
    if @discard_losing(agreed, device, temp_id) != "has_conflicts" { break }
  }

  expect @expected.settle() == []
}

// Returns the code of a 409.
fn Comparison.discard_losing(edit self, agreed: Int, device: Int, temp_id: Str) -> Text? {
  path = "/devices/{device}/records/{temp_id}"
  if @expected.find(device, temp_id) is not none {
    expect @admin.get(path).int_at("conflicts") == @expected.conflicts(device, temp_id)
  }

  before = @admin.get("/conflicts").int_at("items.size")
  query = if agreed == 0 and @one_in(2) { "" } else { "?conflicts={agreed}" }
  reply = @send_new("DELETE", path + query, "")

  // This holds whatever the model says.
  expect before - @admin.get("/conflicts").int_at("items.size") <= agreed

  (status, code) = @expected.discard(device, temp_id, agreed)
  expect reply.status() == status
  if code is some(name) { expect reply.text_at("code") == name }
  code
}

fn Comparison.registered_as(self, kind: Kind) -> List<Int> {
  @ids.keys().filter(identity => @expected.records[identity].sample.kind == kind)
}

// The ids are mostly two of the route's kind.
fn Comparison.merge(edit self) {
  kind = @pick([Kind.village, :water_system, :tap, :tap])
  among = if @one_in(10) { @ids.keys() } else { @registered_as(kind) }
  if among.size < 2 { return }

  id = @pick(among)
  into = if @one_in(10) { id } else { @pick(among.filter(other => other != id)) }
  body = json.object().text("into", @ids[into]).finish()
  reply = @send_new("POST", "{lists[Int(kind)]}/{@ids[id]}/merge", body)
  (status, code) = @expected.merge(kind, id, into)
  expect reply.status() == status
  if code is some(name) { expect reply.text_at("code") == name }
  if status == 200 {
    expect reply.text_at("id") == @ids[id]
      and reply.text_at("into") == @ids[@expected.leads_to(into)]
    @compare_released(reply, @expected.settle())
  }

  @compare_all()
}

// ## What's compared

fn Comparison.compare_all(edit self) {
  @compare_records()
  @compare_conflicts()
  @compare_registry()
  @compare_merges()
  @compare_duplicates()
  @compare_ranking()
  audit.expect_rules_hold()
}

fn Comparison.compare_outcome(edit self, reply: Reply, status: Int) {
  expect reply.status() == status
  freed = @expected.settle()
  if status >= 300 { return }
  shown = json.decode<Shown>(reply.json_at("record"))
  @saved[@saved.size - 1].shows = @place_of(shown)
  @compare_record(shown)
  @compare_released(reply, freed)
}

// They're listed with parents before children, and otherwise in the order in which they arrived.
fn Comparison.compare_released(edit self, reply: Reply, places: [Int]) {
  released = list_in<Shown>(reply, "released")
  in_order = places.sorted_by(place => {
    (Int(@expected.records[place].sample.kind else panic("it was accepted")), place)
  })

  expect released.map(shown => @place_of(shown)) == in_order
  for shown in released { @compare_record(shown) }
}

fn Comparison.place_of(self, shown: Shown) -> Int {
  @expected.find(shown.device_id, shown.temp_id)
    else panic("the server has a record that nobody sent")
}

fn fields_of(problems: [Problem]) -> List<Text> { problems.map(each => copy each.field).sorted() }

// It's accepted in both, under the id that it has always had, or else held for the same reasons.
fn Comparison.compare_record(edit self, shown: Shown) {
  place = @place_of(shown)
  record = copy @expected.records[place]
  expect shown.kind == record.sample.kind.map(kind => Text(kind.name))
  expect shown.status == if record.identity is none { "held" } else { "accepted" }
  expect (shown.problems.size + shown.waiting_for.size == 0) == (record.identity is not none)
  expect fields_of(shown.problems) == @expected.problems(record)
  expect shown.waiting_for == @expected.awaited(record).map(temp_id => {
    is_missing = @expected.find(record.device, temp_id) is none
    Awaited { temp_id, state: if is_missing { "missing" } else { "held" } }
  })

  expect shown.recognized == (record.identity is some(identity) and identity != place)
  expect (shown.id is none) == (record.identity is none)
  if record.identity is some(identity) and shown.id is some(id) {
    expect @ids.get_or_insert(identity, id) == id
  }

  expect shown.merged_into == @merged_into(record)
}

fn Comparison.merged_into(self, record: model.Record) -> Text? {
  identity = try record.identity
  if @expected.merges.has(identity) { copy @ids[@expected.leads_to(identity)] } else { none }
}

fn Comparison.compare_records(edit self) {
  listed = list_in<Shown>(@admin.get("/records"), "items")
  expect listed.size == @expected.records.count(record => not record.is_discarded)
  for shown in listed { @compare_record(shown) }
  expect Set.of(@ids.values()).size == @ids.size
}

data Conflict is Json { device_id: Int, temp_id: Text }

fn Comparison.compare_conflicts(self) {
  kept = @expected.versions.filter(version => version.is_conflict and not version.is_gone)
  expect list_in<Conflict>(@admin.get("/conflicts"), "items") == kept.reversed().map(version => {
    Conflict { device_id: version.device, temp_id: version.sample.temp_id }
  })
}

data Registered is Json {
  id: Text,
  village_id: Text? = none,
  water_system_id: Text? = none,
  tap_id: Text? = none,
  code: Text = "",
}

const lists: List<Text> = ["/villages", "/water-systems", "/taps", "/inspections"]

// Each identity that isn't merged is listed once, under where its first record's parents lead. So
// is what's under any one village or tap, by any of its ids.
fn Comparison.compare_registry(edit self) {
  for kind in Kind.all {
    path = lists[Int(kind)]
    identities = @expected.listed(kind)
    @compare_list(path, identities)

    by = kind.parent_kinds().first() else continue
    parents = @registered_as(by)
    if parents.is_empty() { continue }
    parent = @pick(parents)
    @compare_list("{path}?{by.name}_id={@ids[parent]}", identities.filter(identity => {
      @expected.under(@expected.records[identity], by) == @expected.leads_to(parent)
    }))
  }
}

fn Comparison.compare_list(self, path: Str, identities: [Int]) {
  expect list_in<Registered>(@admin.get(path), "items")
    == identities.map(identity => @registered(identity)).sorted_by(row => row.id[..])
}

fn Comparison.registered(self, identity: Int) -> Registered {
  record = @expected.records[identity]
  Registered {
    id: @ids[identity],
    village_id: @expected.under(record, :village).map(parent => copy @ids[parent]),
    water_system_id: @expected.under(record, :water_system).map(parent => copy @ids[parent]),
    tap_id: @expected.under(record, :tap).map(parent => copy @ids[parent]),
    code: model.shown_code(record.sample.code),
  }
}

data Merged is Json { id: Text, kind: Text?, into: Text }

fn Comparison.compare_merges(self) {
  expect list_in<Merged>(@admin.get("/merges"), "items") == @expected.merges.keys().map(id => {
    kind = @expected.records[id].sample.kind.map(own => Text(own.name))
    Merged { id: @ids[id], kind, into: @ids[@expected.leads_to(id)] }
  })
}

data Duplicates is Json { kind: Text, reason: Text, ids: List<Text> }

fn Comparison.compare_duplicates(self) {
  var found = List<Duplicates>()
  for kind in [Kind.village, :water_system] {
    for (reason, groups) in [
      ("same_name", @expected.same_names(kind)),
      ("shared_tap", @expected.sharing_taps(kind)),
    ] {
      sorted = groups.map(group => group.map(identity => copy @ids[identity]).sorted()).sorted()
      for ids in sorted { found.push(Duplicates { kind: kind.name, reason, ids }) }
    }
  }

  expect list_in<Duplicates>(@admin.get("/duplicates"), "items") == found
}

data Suggestion is Json {
  device_id: Int,
  temp_id: Text,
  kind: Text?,
  action: Text,
  frees: Int,
  blocks: Int,
  problems: List<Problem>,
}

// It compares the whole ranking, or else its top, for all devices or for one.
fn Comparison.compare_ranking(edit self) {
  limit = @pick([500, 500, 3])
  devices = if @one_in(4) { [@pick(@devices.keys())] } else { @devices.keys() }
  filter = if devices is [only] { "&device_id={only}" } else { "" }
  listed = list_in<Suggestion>(@admin.get("/repairs?limit={limit}{filter}"), "items")
  advice = listed.map(each => {
    Suggestion { device_id: device, temp_id, action, frees, blocks, .. } = each
    Advice { device, temp_id, action, frees, blocks }
  })

  expect advice == @expected.ranking(devices).first_items(limit)
  for each in listed {
    place = @expected.find(each.device_id, each.temp_id)
    problems = place.map(at => @expected.problems(@expected.records[at])) else []
    expect fields_of(each.problems) == problems

    // It names a kind that frees that much, unless nothing says which kind the record should be.
    if each.kind is some(name) {
      kind = Kind.from_name(name) else panic("that isn't a kind")
      expect @expected.frees(each.device_id, each.temp_id, kind) == each.frees
    } else {
      expect problems == ["kind"] and each.blocks == 0
    }
  }
}
