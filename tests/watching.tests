// Tries watches through the interface that users see.

import drift {
  Counts, Direction, Mix, Monitor, Report, Span, Thresholds, Verdict, Watch, WatchEntry,
  WatchStatus, Watches, compare,
}
import ./helpers { each_with, mix, numbered }

fn codes() -> Mix<Text> { mix([("200", 97_000), ("404", 2900), ("500", 100)]) }

// A recent mix in which "503" has appeared, and server errors have reached 8%.
fn outage() -> Mix<Text> {
  mix([("200", 8930), ("404", 270), ("500", 20), ("503", 780)])
}

const server_errors = Watch<Text> {
  name: "server errors",
  categories: ["500", "502", "503"],
  direction: :rise,
  min_shift: 0.01,
}

const missing = Watch<Text> { name: "missing", categories: ["404"] }

fn watched(
  reference: Mix<Text>,
  recent: Mix<Text>,
  watches: [Watch<Text>],
  thresholds: Thresholds = Thresholds {},
) -> Report<Text> {
  compare(reference, recent, thresholds, Watches.of(watches))
}

test "server errors that go from 0.1% to 8% trip their watch" {
  plain = compare(codes(), outage())
  expect plain.verdict == :not_large and plain.watches.is_empty() and not plain.has_alarm()

  report = watched(codes(), outage(), [server_errors])
  expect report.verdict == :watch_tripped and report.has_alarm()
  expect not report.has_drifted() and report.responsible.is_empty()

  [entry] = report.watches else panic("there's one watch")
  expect entry.name == "server errors" and entry.status == :tripped
  expect entry.counts == Counts { reference: 100, recent: 800 }
  expect entry.reference_share == 0.001 and entry.recent_share == 0.08 and entry.shift == 0.079
  expect entry.responsible == ["503"]
}

test "a min_shift that's met exactly is met" {
  met = watched(codes(), mix([("200", 9600), ("404", 290), ("500", 110)]), [server_errors])
  expect met.watches[0].status == :tripped and met.watches[0].shift == 0.01

  recent = mix([("200", 9601), ("404", 290), ("500", 109)])
  missed = watched(codes(), recent, [server_errors])
  expect missed.watches[0].status == :not_large and missed.verdict == :not_large
  expect missed.summary() == compare(codes(), recent).summary()
}

test "a shift is rounded down before it meets min_shift" {
  (min_shift, status) =
    each((0.333_333_333_333_333, WatchStatus.tripped), (1.0 / 3.0, WatchStatus.not_large))
  watch = Watch { ..missing, min_shift }
  entry = watched(mix([("200", 300)]), mix([("200", 200), ("404", 100)]), [watch]).watches[0]
  expect entry.status == status and entry.recent_share == 0.333_333_333_333_333
}

test "a country trips its watch by moving in its direction, by its factor" {
  (country, direction, min_factor, count, status) = each(
    ("DE", Direction.fall, 2, 300, WatchStatus.tripped),
    ("DE", Direction.fall, 2, 0, WatchStatus.tripped),
    ("DE", Direction.fall, 2, 301, WatchStatus.not_large),
    ("DE", Direction.fall, 2, 1200, WatchStatus.not_large),
    ("DE", Direction.either, 2, 1200, WatchStatus.tripped),
    ("DE", Direction.either, 2, 1199, WatchStatus.not_large),
    ("DE", Direction.either, 2, 300, WatchStatus.tripped),
    ("DE", Direction.rise, 2, 300, WatchStatus.not_large),
    ("FR", Direction.rise, 1000, 10, WatchStatus.tripped),
  )

  watch = Watch<Text> { name: country, categories: [country], direction, min_factor }
  recent = mix([("US", 10_000 - count), (country, count)])
  expect watched(mix([("US", 94_000), ("DE", 6000)]), recent, [watch]).watches[0].status == status
}

test "one item decides whether a factor is met, among nearly 2^56" {
  (count, status) =
    each((1000 << 45, WatchStatus.tripped), ((1000 << 45) - 1, WatchStatus.not_large))
  reference = mix([("200", (1 << 56) - (1 << 45)), ("404", 1 << 45)])
  recent = mix([("200", (1 << 56) - count), ("404", count)])
  expect watched(reference, recent, [Watch { ..missing, min_factor: 1000 }]).watches[0].status
    == status
}

test "a move whose shift rounds down to 0 still has a direction" {
  entry =
    watched(mix([("200", 1 << 56)]), mix([("200", 1 << 55), ("404", 20)]), [missing]).watches[0]
  expect entry.shift == 0.0 and entry.status == :tripped
}

test "a share that didn't move isn't large, whatever the direction" {
  watch = Watch<Text> {
    name: "still",
    categories: [each("404", "418")],
    direction: each(Direction.all),
  }

  entry = watched(codes(), codes(), [watch]).watches[0]
  expect entry.status == :not_large and entry.p_value == 1.0
}

test "a watch's p-value allows for how many watches there are" {
  strict = Thresholds { max_p_value: 0.001 }
  recent = mix([("200", 190), ("404", 6), ("500", 4)])
  alone = watched(codes(), recent, [server_errors], strict).watches[0]
  expect alone.status == :tripped and alone.p_value.to_fixed(8) == "0.00059998"

  both = watched(codes(), recent, [server_errors, missing], strict)
  expect both.watches[0].p_value.to_fixed(8) == "0.00119995" and both.verdict == :not_large
  expect both.watches.map(entry => entry.status) == [:not_significant, :not_significant]

  exact = Thresholds { max_p_value: alone.p_value }
  expect watched(codes(), recent, [server_errors], exact).watches[0].status == :tripped
}

test "each mix needs min_items for a watch to trip" {
  (before, after, status) = each(
    (199, 200, WatchStatus.too_few_items),
    (200, 199, WatchStatus.too_few_items),
    (200, 200, WatchStatus.tripped),
  )

  entry = watched(mix([("200", before)]), mix([("404", after)]), [missing]).watches[0]
  expect entry.status == status and entry.shift == 1.0 and entry.p_value < 1e-50
}

test "with an empty mix, an entry has its counts and nothing else" {
  (reference, recent) = each((0, 0), (0, 500), (500, 0))
  report = watched(mix([("404", reference)]), mix([("404", recent)]), [missing])
  expect report.watches == [
    WatchEntry<Text> {
      name: "missing",
      counts: Counts { reference, recent },
      reference_share: 0.0,
      recent_share: 0.0,
      shift: 0.0,
      p_value: 1.0,
      status: :too_few_items,
    },
  ]
}

test "a category counts once in each watch that lists it" {
  twice = Watch<Text> { name: "twice", categories: ["500", "404", "500", "418"] }
  report = watched(codes(), outage(), [twice, missing, server_errors])
  expect report.watches.map(entry => entry.name) == ["twice", "missing", "server errors"]
  expect report.watches.map(entry => (entry.counts.reference, entry.counts.recent))
    == [(3000, 290), (2900, 270), (100, 800)]
}

// The responsible categories of a watch on "a" to "e", when each mix is filled up with others.
fn blamed(before: [Int], after: [Int], total: Int, order: Str = "a b c d e") -> List<Text> {
  names: List<Text> = ["a", "b", "c", "d", "e"]
  reference =
    mix(List.filled_by(before.size, i => (names[i], before[i])) + [("rest", total - before.sum())])
  recent =
    mix(List.filled_by(after.size, i => (names[i], after[i])) + [("rest", total - after.sum())])
  watch = Watch { name: "letters", categories: order.words().map(word => Text(word)) }
  watched(reference, recent, [watch]).watches[0].responsible
}

test "the responsible categories shifted at least half as far as the biggest, which comes first" {
  expect blamed([0, 0, 0, 0], [199, 200, 400, 300], 10_000) == ["c", "d", "b"]
  expect blamed([199, 200, 400, 300], [0, 0, 0, 0], 10_000) == ["c", "d", "b"]
}

test "a category that moved against its watch isn't responsible, and doesn't set the bar" {
  expect blamed([1000, 0, 0, 0, 0], [0, 400, 450, 400, 250], 10_000) == ["c", "b", "d", "e"]
  expect blamed([0, 400, 450, 400, 250], [1000, 0, 0, 0, 0], 10_000) == ["c", "b", "d", "e"]
}

test "responsible categories that tie keep the watch's order, and are named once" {
  expect blamed([0, 0, 0], [100, 100, 100], 10_000, "c a c b a") == ["c", "a", "b"]
}

test "responsible categories are compared before their shifts are rounded" {
  // Twice a rounded sixth is less than a rounded third.
  expect blamed([0, 0], [100, 200], 600) == ["b", "a"]

  big = 1 << 54
  expect blamed([0, 0, 0, 0], [big / 2 - 1, big / 2, big - 1, big], 1 << 56) == ["d", "c", "b"]
}

test "nobody is responsible for a watch that hasn't tripped" {
  expect blamed([0], [199], 199).is_empty()
  expect blamed([100, 0], [0, 100], 1000).is_empty()
  expect blamed([0], [1], 1000).is_empty()
}

// A hundred rare codes triple, and two hundred others vanish.
fn payments_report() -> Report<Text> {
  reference = mix([("ok", 90_000)] + each_with(numbered(0, 1000), 10))
  recent = mix([("ok", 9000)] + each_with(numbered(0, 100), 3) + each_with(numbered(100, 800), 1))
  watched(reference, recent, [Watch { name: "payments", categories: numbered(0, 100) }])
}

test "pooled codes that triple together trip their watch" {
  report = payments_report()
  expect report.movers.map(mover => mover.group) == [:category("ok"), :pooled]
  expect report.distance == 0.0 and report.verdict == :watch_tripped
  expect report.watches[0].responsible == numbered(0, 100)
  expect report.summary().lines()[0] == "Alert (a watch has tripped): distance 0.0%, p = 1.0000"
}

fn meltdown_report() -> Report<Text> {
  recent = mix([("200", 7000), ("404", 290), ("500", 1000), ("502", 1710)])
  all_errors = Watch<Text> { name: "all errors", categories: ["404", "500", "500", "502"] }
  watched(codes(), recent, [all_errors, missing, server_errors])
}

test "drift is said before a tripped watch" {
  report = meltdown_report()
  expect report.verdict == :drift and report.has_drifted() and report.has_alarm()
  expect report.watches.map(entry => entry.status) == [:tripped, :not_large, :tripped]
  expect report.watches[1].p_value == 1.0
}

// `:too_few_items` isn't here, since no watch can trip then.
test "a tripped watch is said before every reason that there's no drift, or no telling" {
  low = numbered(0, 500)
  high = numbered(500, 1000)
  (reference, recent, categories, verdict) = each(
    (each_with(low, 1), each_with(high, 1), copy high, Verdict.too_sparse),
    (
      [("ok", 500)] + each_with(low, 1),
      [("ok", 500)] + each_with(high, 1),
      copy high,
      Verdict.too_many_new,
    ),
    (
      each_with(low + high, 1000),
      each_with(low, 7) + each_with(high, 13) + [("new", 20)],
      copy high,
      Verdict.too_noisy,
    ),
    (
      [("ok", 200)] + each_with(low + high, 1),
      [("ok", 200)] + each_with(high, 2),
      copy high,
      Verdict.mostly_pooled,
    ),
    (
      each_with(["e0", "e1"], 5000),
      each_with(["e0"], 5500) + [("e1", 4500)],
      numbered(0, 1),
      Verdict.not_large,
    ),
    (
      each_with(low + high, 1000),
      each_with(low, 7) + each_with(high, 13),
      copy high,
      Verdict.not_significant,
    ),
  )

  plain = compare(mix(reference), mix(recent))
  expect plain.verdict == verdict and not plain.has_alarm()

  watches = [missing, Watch { name: "moved", categories }]
  report = watched(mix(reference), mix(recent), watches)
  expect report.verdict == :watch_tripped
}

test "a summary has a line for a tripped watch, just before its movers" {
  expect watched(codes(), outage(), [server_errors]).summary() == """
    Alert (a watch has tripped): distance 7.9%, p < 0.0001
      items: 10,000 recent, 100,000 in the reference
      tripped: server errors 0.100% -> 8.000% (503)
      movers: 503 0.0% -> 7.8%, 200 97.0% -> 89.3%, 404 2.9% -> 2.7%, 500 0.1% -> 0.2%
      new: 503 (780)
    """
}

test "with drift, a summary still has a line for each tripped watch, and for no other" {
  lines = meltdown_report().summary().lines()
  expect lines[2] == "  responsible: 200, 502"
  expect lines[3] == "  tripped: all errors 3.000% -> 30.000% (502, 500)"
  expect lines[4] == "  tripped: server errors 0.100% -> 27.100% (502, 500)"
  expect lines[5].starts_with("  movers: ")
}

test "a summary cuts a watch's categories short, but leaves out no tripped watch" {
  expect payments_report().summary().lines()[2]
    == "  tripped: payments 1.000% -> 3.000% (e0, e1, e2, e3, e4 and 95 more)"

  lines = meltdown_report().summary(1).lines()
  expect lines[3] == "  tripped: all errors 3.000% -> 30.000% (502 and 1 more)"
  expect lines[4] == "  tripped: server errors 0.100% -> 27.100% (502 and 1 more)"
}

test "a summary rounds a watch's shares to the nearest" {
  report = watched(mix([("200", 200), ("404", 100)]), mix([("200", 100), ("404", 200)]), [missing])
  expect report.summary().lines()[3] == "  tripped: missing 33.333% -> 66.667% (404)"
}

test "a summary gives a tripped watch's shares enough places to tell them apart" {
  errors = Watch<Text> { name: "errors", categories: ["err"], direction: :rise }
  report = watched(mix([("ok", 1_000_000_000)]), mix([("ok", 9_999_960), ("err", 40)]), [errors])
  expect report.summary().lines()[2..4] == [
    "  tripped: errors 0.0000% -> 0.0004% (err)",
    "  movers: err 0.0000% -> 0.0004%, ok 100.0000% -> 99.9996%",
  ]
}

test "a summary quotes a watch's name, and its categories, as it does any category" {
  (text, shown) = each(
    ("", `""`),
    ("DE ", `"DE "`),
    ("x\nNo drift", `"x\u{a}No drift"`),
    ("(rare categories)", `"(rare categories)"`),
  )

  watch = Watch<Text> { name: text, categories: [text] }
  report = watched(codes(), mix([("200", 9700), ("404", 250), (text, 50)]), [watch])
  expect report.summary().lines()[2] == "  tripped: {shown} 0.000% -> 0.500% ({shown})"
}

fn feed(edit monitor: Monitor<Text>, counts: [(Text, Int)]) -> Report<Text> {
  for (category, count) in counts {
    for _ in 0..count { monitor.add(category) }
  }

  monitor.report()
}

fn state_of(entry: WatchEntry<Text>) -> (WatchStatus, Int, Int) {
  (entry.status, entry.counts.reference, entry.counts.recent)
}

test "a monitor's watch trips once there are enough items, and clears as they rotate out" {
  var monitor = Monitor.new(codes(), Span { blocks: 2, block_size: 500 })
  monitor.set_watches(Watches.of([server_errors]))
  first = monitor.report().watches[0]
  expect state_of(first) == (:too_few_items, 100, 0)
  expect first.reference_share == 0.0 and first.recent_share == 0.0 and first.p_value == 1.0

  early = feed(edit monitor, [("503", 50)])
  expect early.watches[0].status == :too_few_items and early.verdict == :too_few_items

  full = feed(edit monitor, [("200", 930), ("404", 20)])
  expect state_of(full.watches[0]) == (:tripped, 100, 50) and full.verdict == :watch_tripped

  later = feed(edit monitor, [("200", 970), ("404", 29), ("500", 1)])
  expect state_of(later.watches[0]) == (:not_large, 100, 1) and not later.has_alarm()
}

const gateways = Watch<Text> { name: "gateways", categories: ["502", "503"], direction: :fall }

test "a monitor refuses a watch for a fall in categories that its reference lacks" {
  var monitor = Monitor.new(codes())
  monitor.set_watches(Watches.of([Watch { ..gateways, direction: each(:rise, :either) }]))
  monitor.set_watches(Watches.of([Watch { ..gateways, categories: ["500", "503"] }]))

  before = monitor.watches.list
  expect monitor.set_watches(Watches.of([
    missing,
    gateways,
    Watch { ..gateways, name: "again" },
  ])) fails :cannot_fall("gateways")
  expect monitor.watches.list == before
}

test "a one-off comparison takes a watch that a monitor refuses" {
  expect watched(codes(), outage(), [gateways]).watches[0].status == :not_large
}

test "new watches replace a monitor's old ones, and see the items that it already has" {
  var monitor = Monitor.new(codes())
  expect feed(edit monitor, [("200", 920), ("404", 30), ("503", 50)]).watches.is_empty()
  monitor.set_watches(Watches.of([missing]))
  monitor.set_watches(Watches.of([server_errors]))
  expect monitor.report().watches.map(entry => state_of(entry)) == [(:tripped, 100, 50)]
}
