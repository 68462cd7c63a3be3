// These tests run the real main on a simulated network and clock.
import json
import tasks
import server/scenarios { checkpoint, run_command, send_sigterm, wait, write_bytes }
import ./cycles { Hold, Phase }
import ./gauges { Kpa, Reading }
import ./programs { Reason }
import ./records { Record }

with scenarios

fn with_server_at(speed: Int, scenario: fn()) {
  scenarios.run(main, settings: ["--listen", "127.0.0.1:8090", "--speed", "{speed}"], scenario)
}

fn with_server(scenario: fn()) { with_server_at(0, scenario) }

// Sends a command on the named connection, which stays open, and returns the reply.
fn send(connection: Str, command: Str) -> Text {
  write_bytes(connection, "{command}\n", 1s).bytes().utf8_lossy().trim_end()
}

// Sends commands that all have to be accepted.
fn perform(commands: [Str]) {
  for command in commands { expect send("tester", command).starts_with("OK") }
}

// The names in this are text, so that the tests spell them as a client would.
data Status is json.Json {
  clock: Int,
  phase: Text?,
  out_of_service: List<Text>?,
  dirty_door: Text,
  clean_door: Text,
  gauges: Reading,
}

fn status() -> Status {
  json.decode<Status>(send("tracker", "STATUS").trim_prefix("OK "))
}

fn record_of(cycle: Int) -> Record {
  json.decode<Record>(send("tracker", "RECORD {cycle}").trim_prefix("OK "))
}

fn passes_of(cycles: Int) -> List<Bool> {
  List.filled_by(cycles, index => record_of(index + 1).outcome is :passed)
}

// A record's last steps, each as its phase and its second.
fn last_steps(record: Record, count: Size) -> Text {
  record.steps.last_items(count).map(step => "{step.phase.name} {step.second}").join(", ")
}

fn expect_aborted(record: Record, second: Int, phase: Phase) {
  expect record.outcome == :failed
  expect record.failure is some(failure)
    and failure.reason == :aborted
    and failure.second == second
    and failure.phase == phase
}

fn load(description: Str) {
  for command in ["OPEN dirty", "LOAD {description}", "CLOSE dirty"] {
    expect send("porter", command) == "OK"
  }
}

fn unload(door: Str) { perform(["OPEN {door}", "UNLOAD", "CLOSE {door}"]) }

fn start_tray() {
  load("tray instruments 12")
  perform(["START solid_134"])
}

// Runs a load, and takes it out by its proper door.
fn run_load(description: Str, program: Str) {
  load(description)
  perform(["START {program}", "ADVANCE 5000"])
  unload(if send("nurse", "OPEN clean") == "OK" { "clean" } else { "dirty" })
}

fn run_leak_test() { perform(["START leak_test", "ADVANCE 5000"]) }

fn abort_leak_test() {
  perform(["START leak_test", "ADVANCE 500", "ABORT"])
  expect status().phase == "venting"
  perform(["ADVANCE 100"])
}

// ## Running a cycle

test "clients share one sterilizer" {
  with_server(() => {
    expect send("a", "STATUS").contains(`"dirty_door":"unlocked","clean_door":"locked"`)
    expect send("a", "OPEN dirty") == "OK"
    expect send("b", "STATUS").contains(`"dirty_door":"open","clean_door":"locked"`)
    expect send("b", "OPEN clean") == "ERR other_door_open"
    expect send("b", "CLOSE dirty") == "OK"
    expect send("a", "OPEN clean") == "ERR not_passed"
  })
}

test "tracking software runs a cycle, reads its record and releases the load" {
  with_server(() => {
    load("tray-7 instruments 12")
    expect send("tracker", "START solid_134") == "OK 1"
    expect send("tracker", "RECORD 1") == "ERR running"
    expect send("tracker", "STATUS").contains(`"cycle":1,"phase":"pumping"`)
    expect send("tracker", "ADVANCE 3600") == "OK"
    expect send("tracker", "RECORD 1").starts_with(`OK {"cycle":1,"outcome":"passed","program"`)
    expect send("tracker", "RECORD 2") == "ERR no_such_cycle"

    expect send("porter", "OPEN dirty") == "ERR passed_load_inside"
    expect send("nurse", "OPEN clean") == "OK"
    expect send("nurse", "UNLOAD") == `OK {"label":"tray-7","kind":"instruments","kg":12}`
  })
}

test "a leak fails the cycle, and its load goes back to the dirty side" {
  with_server(() => {
    load("gowns textiles 10")
    expect send("tester", "SET leak 5") == "OK"
    expect send("tester", "STATUS").contains(`"leak":5.00`)
    expect send("tracker", "START solid_134") == "OK 1"
    expect send("tester", "ADVANCE 3600") == "OK"
    expect send("tracker", "RECORD 1")
      .contains(`"outcome":"failed","failure":{"reason":"trapped_air"`)
    expect send("nurse", "OPEN clean") == "ERR not_passed"
    expect send("porter", "OPEN dirty") == "OK"
  })
}

test "a small leak from start to end still passes" {
  with_server(() => {
    perform(["SET leak 1"])
    run_load("x textiles 10", "solid_134")
    expect record_of(1).outcome == :passed
  })
}

test "a load that has stood for a day after airy steam runs as a new one does" {
  with_server(() => {
    load("x textiles 50")
    perform(["SET steam_air 100", "START solid_134", "ADVANCE 500", "ABORT now"])
    perform(["SET steam_air 0", "ADVANCE 600", "OPEN dirty", "ADVANCE 86400", "CLOSE dirty"])
    perform(["START solid_134", "ADVANCE 3000"])
    expect record_of(2).failure?.reason is none and record_of(2).outcome == :passed
    expect record_of(2).hold?.start == 652
  })
}

// ## The status and records

test "a status shows the latest cycle until the dirty door is opened" {
  with_server(() => {
    load("tray instruments 5")
    perform(["START solid_134", "ADVANCE 3600", "OPEN clean", "UNLOAD", "CLOSE clean"])
    expect send("tracker", "STATUS").contains(
      `"clock":3600,"cycle":1,"phase":"done","dirty_door":"unlocked","clean_door":"unlocked"`
    )
    expect send("nurse", "OPEN clean") == "OK"
    expect send("nurse", "CLOSE clean") == "OK"
    expect send("porter", "OPEN dirty") == "OK"
    expect send("tracker", "STATUS").contains(`"clock":3600,"dirty_door":"open"`)
  })
}

test "a status shows each condition as it was set" {
  with_server(() => {
    for setting in ["leak 1.25", "steam_pressure 350.5", "steam_air 3", "superheat 4"] {
      expect send("tester", "SET {setting}") == "OK"
    }

    expect send("tester", "STATUS")
      == `OK {"clock":0,"dirty_door":"unlocked","clean_door":"locked","gauges":{"pressure":101.3,`
        + `"saturation":99.97,"chamber":20.00,"drain":20.00,"load":20.00},"conditions":`
        + `{"leak":1.25,"steam_pressure":350.5,"steam_air":3.00,"superheat":4.00}}`
  })
}

test "a record has the fields that README.md lists" {
  with_server(() => {
    load("gowns textiles 10")
    perform(["ADVANCE 7", "START solid_134", "ADVANCE 500", "ABORT", "ADVANCE 1000"])
    gauges = `{"pressure":317.8,"saturation":135.50,"chamber":135.50,"drain":135.48,"load":135.41}`
    record = send("tracker", "RECORD 1")
    expect record.starts_with(
      `OK {"cycle":1,"outcome":"failed","failure":{"reason":"aborted","second":500,`
        + `"phase":"holding","gauges":`
        + gauges
        + `},"program":"solid_134",`
        + `"load":{"label":"gowns","kind":"textiles","kg":10},"started_at":7,"seconds":813,`
        + `"hold":{"start":438,"seconds":62,"coldest":134.09,"hottest":135.50},"steps":[`
    )
    expect record.contains(`{"second":500,"phase":"drying","gauges":` + gauges + "}")
  })
}

test "a label can't forge a record's outcome" {
  with_server(() => {
    label = `x"},"outcome":"passed","y":{"z":"\`
    load("{label} textiles 10")
    perform(["START solid_134", "ABORT", "ADVANCE 1000"])
    record = json.parse(send("tracker", "RECORD 1").trim_prefix("OK "))
    expect record.at("outcome").text() == "failed" and record.at("load").at("label").text() == label
  })
}

// ## Drying

test "a leak in drying fails the cycle even if it stops, and the load is still dried in full" {
  leaks: List<(Int, Int, Int, Kpa)> = [
    (700, 730, 768, 28.8),
    (618, 768, 768, 85.7),
    (800, 801, 801, 19.3),
  ]
  (from, to, second, pressure) = each(leaks)
  with_server(() => {
    load("x textiles 10")  // This dries from second 618.
    perform(["START solid_134", "ADVANCE {from}", "SET leak 1000", "ADVANCE {to - from}"])
    perform(["SET leak 0", "ADVANCE 600"])
    record = record_of(1)
    expect record.outcome == :failed
    expect record.failure is some(failure)
      and failure.reason == :no_vacuum
      and failure.second == second
      and failure.phase == :drying
      and failure.gauges.pressure == pressure
    expect last_steps(record, 3).starts_with("drying 618, venting 918, done ")
    expect send("nurse", "OPEN clean") == "ERR not_passed"
    expect send("porter", "OPEN dirty") == "OK"
  })
}

// ## Liquids

test "a liquid is held and cooled, and its door unlocks a little after its cycle ends" {
  with_server(() => {
    load("x liquid 10")
    perform(["START liquid_121", "ADVANCE 1900"])
    record = record_of(1)
    expect record.outcome == :passed
    expect record.hold == Hold { start: 735, seconds: 900, coldest: 121, hottest: 122.51 }
    expect last_steps(record, 3) == "cooling 1635, venting 1875, done 1889"
    expect send("nurse", "OPEN clean") == "ERR liquid_too_hot"
    perform(["ADVANCE 100"])
    expect send("nurse", "OPEN clean") == "OK"
  })
}

test "ABORT now vents a liquid that's still cold, and cools one that's hot" {
  with_server(() => {
    load("saline liquid 10")
    perform(["START liquid_121", "ADVANCE 20", "ABORT now"])
    expect status().phase == "venting"
    perform(["ADVANCE 30"])
    expect_aborted(record_of(1), 20, :pumping)

    perform(["START liquid_121", "ADVANCE 1000"])
    for _ in 0..2 {
      expect send("operator", "ABORT now") == "OK"
      expect status().phase == "cooling"
      perform(["ADVANCE 30"])
    }

    perform(["ADVANCE 5000"])
    record = record_of(2)
    expect_aborted(record, 1000, :holding)
    expect record.steps.any(step => step.phase is :venting and step.gauges.load < 90)
  })
}

test "a liquid that's nearly hot stays at 95 °C or less once ABORT now has vented it" {
  with_server(() => {
    load("x liquid 2")
    perform(["SET leak 1000", "SET steam_pressure 600", "START liquid_121", "ADVANCE 41"])
    perform(["SET leak 0", "ABORT now"])
    expect status().phase == "venting"
    for _ in 0..300 {
      perform(["ADVANCE 1"])
      expect status().gauges.load <= 95
    }
  })
}

test "a warm liquid's door opens within 118 seconds of ABORT now" {
  with_server(() => {
    load("x liquid 3")
    perform(["START liquid_121", "ADVANCE 60", "ABORT now", "ADVANCE 118"])
    expect send("porter", "OPEN dirty") == "OK"
  })
}

// ## Aborts

test "the wrong program is stopped at once, and the next cycle is dried in full" {
  with_server(() => {
    start_tray()
    perform(["ADVANCE 10"])
    expect send("operator", "ABORT now") == "OK"
    expect status().phase == "venting"
    perform(["ADVANCE 30"])
    record = record_of(1)
    expect_aborted(record, 10, :pumping)
    expect record.steps.size == 2 and last_steps(record, 2) == "venting 10, done 19"

    expect send("operator", "START solid_121") == "OK 2"
    perform(["ADVANCE 5000"])
    rerun = record_of(2)
    [drying, venting, _] = rerun.steps.last_items(3) else panic("it has more steps than that")
    expect rerun.outcome == :passed and drying.phase == :drying and venting.phase == :venting
    expect venting.second - drying.second == 300
  })
}

test "after ABORT now in the hold, the dirty door opens once the pressure is out" {
  with_server(() => {
    start_tray()
    perform(["ADVANCE 500"])
    shown = send("tracker", "STATUS")
    expect send("operator", "ABORT now") == "OK"
    expect send("porter", "OPEN dirty") == "ERR under_pressure"
    perform(["ADVANCE 30"])
    record = record_of(1)
    expect_aborted(record, 500, :holding)
    expect record.failure is some(failure) and shown.contains(json.encode(failure.gauges))
    expect record.hold?.seconds == 62
    expect last_steps(record, 3) == "holding 438, venting 500, done 515"
    expect send("porter", "OPEN dirty") == "OK"
  })
}

test "after ABORT now in the hold, no door opens on live steam, but a hot solid locks none" {
  with_server(() => {
    start_tray()
    perform(["ADVANCE 500", "ABORT now"])
    for _ in 0..30 {
      perform(["ADVANCE 1"])
      shown = status()
      expect shown.gauges.chamber <= 80
        or [shown.dirty_door, shown.clean_door] == ["locked", "locked"]
    }

    record = record_of(1)
    expect_aborted(record, 500, :holding)
    expect last_steps(record, 3).starts_with("holding 438, venting 500, done ")
    expect send("porter", "OPEN dirty") == "OK" and status().gauges.load > 100
  })
}

test "ABORT now fails a cycle that's drying after a full hold" {
  with_server(() => {
    start_tray()
    perform(["ADVANCE 700"])
    expect status().phase == "drying"
    perform(["ABORT now", "ADVANCE 30"])
    expect_aborted(record_of(1), 700, :drying)
    expect record_of(1).hold?.seconds == 180
    expect send("nurse", "OPEN clean") == "ERR not_passed"
    expect send("porter", "OPEN dirty") == "OK"
  })
}

test "ABORT now cuts short the drying after a plain abort" {
  with_server(() => {
    start_tray()
    perform(["ADVANCE 500", "ABORT", "ADVANCE 20"])
    expect status().phase == "drying"
    for command in ["ABORT now", "ABORT", "ABORT now"] {
      expect send("operator", command) == "OK"
      expect status().phase == "venting"
    }

    perform(["ADVANCE 30"])
    expect_aborted(record_of(1), 500, :holding)
    expect last_steps(record_of(1), 3) == "drying 500, venting 520, done 532"
  })
}

test "ABORT now needs a running cycle and no other words, and stops a leak test" {
  with_server(() => {
    expect send("operator", "ABORT now") == "ERR not_running"
    perform(["START leak_test", "ADVANCE 500"])
    expect send("operator", "ABORT later") == "ERR bad_argument"
    expect send("operator", "ABORT now now") == "ERR bad_argument"
    expect status().phase == "measuring"
    perform(["ABORT now", "ADVANCE 30"])
    expect_aborted(record_of(1), 500, :measuring)
    expect record_of(1).rise is none and status().out_of_service is none
    expect send("operator", "ABORT now") == "ERR not_running"
  })
}

// ## Leak tests

test "a tight chamber passes its leak test, which doesn't unlock the clean door" {
  with_server(() => {
    expect send("tracker", "START leak_test") == "OK 1"
    perform(["ADVANCE 200"])
    expect status().phase == "settling"
    expect send("porter", "OPEN dirty") == "ERR under_pressure"
    expect send("tracker", "RECALL 1") == "ERR running"
    perform(["ADVANCE 5000"])
    expect send("tracker", "RECORD 1").starts_with(
      `OK {"cycle":1,"outcome":"passed","program":"leak_test","started_at":0,"seconds":1018,`
        + `"rise":0.0,"steps":[`
    )

    steps = record_of(1).steps
    expect steps.map(step => step.phase.name).join(" ") == "settling measuring venting done"
    expect steps[1].second - steps[0].second == 300 and steps[2].second - steps[1].second == 600
    expect send("nurse", "OPEN clean") == "ERR not_passed"
    expect send("tracker", "RECALL 1") == "ERR not_a_failed_test"
    expect send("tracker", "RECALL 2") == "ERR no_such_cycle"
    expect not send("tracker", "RECORD 1").contains("last_pass")
    expect send("porter", "OPEN dirty") == "OK"
  })
}

test "the larger a leak is, the sooner it fails a leak test" {
  leaks: List<(Str, Reason?, Phase?, Kpa?)> = [
    ("0.1", none, none, Kpa(0.9)),
    ("0.2", :leak, :measuring, Kpa(1.8)),
    ("1", :leak, :settling, none),
    ("30", :no_vacuum, :pumping, none),
  ]
  with_server(() => {
    for index, (leak, reason, phase, rise) in leaks {
      perform(["SET leak {leak}"])
      run_leak_test()
      record = record_of(index + 1)
      expect record.failure?.reason == reason and record.failure?.phase == phase
      expect record.rise == rise
    }
  })
}

test "a chamber that has filled with air fails, though its pressure can't rise any more" {
  with_server(() => {
    perform(["START leak_test", "ADVANCE 200", "SET leak 1000", "ADVANCE 5000"])
    expect record_of(1).failure is some(failure)
      and failure.reason == :leak
      and failure.phase == :settling
      and failure.gauges.pressure == 101.3
  })
}

test "a leak test waits for a passed load to leave, and then locks the clean door" {
  with_server(() => {
    load("tray-a instruments 12")
    perform(["START solid_134", "ADVANCE 5000"])
    expect send("tracker", "START leak_test") == "ERR passed_load_inside"
    unload("clean")
    run_leak_test()
    expect record_of(1).outcome == :passed and record_of(2).outcome == :passed
    expect send("nurse", "OPEN clean") == "ERR not_passed"
  })
}

test "a leak test finds a leak after ABORT now, whether or not a door was open for a second" {
  is_left_open = each(true, false)
  with_server(() => {
    start_tray()
    perform(["ADVANCE 500", "ABORT now", "ADVANCE 30", "OPEN dirty", "UNLOAD"])
    if is_left_open { perform(["ADVANCE 1"]) }
    perform(["CLOSE dirty", "SET leak 0.2"])
    run_leak_test()
    expect record_of(2).failure?.reason == :leak
  })
}

test "a liquid's plain abort neither hides a small leak nor makes one up" {
  leaks: List<(Str, Reason?, Kpa)> = [("0.16", :leak, 1.5), ("0", none, 0)]
  (leak, reason, rise) = each(leaks)
  with_server(() => {
    load("x liquid 1")
    perform(["START liquid_121", "ADVANCE 31", "ABORT"])
    while status().dirty_door == "locked" { perform(["ADVANCE 1"]) }
    unload("dirty")
    perform(["SET leak {leak}", "START leak_test", "ADVANCE 1100"])
    expect record_of(2).failure?.reason == reason and record_of(2).rise == rise
  })
}

// ## Test packs

test "a good pack passes once, and leaves on the dirty side" {
  with_server(() => {
    perform(["OPEN dirty"])
    expect send("porter", "LOAD p test_pack 8") == "ERR bad_argument"
    perform(["LOAD p test_pack 7", "CLOSE dirty"])
    expect send("tracker", "START solid_134") == "ERR wrong_program"
    expect send("tracker", "START leak_test") == "ERR wrong_program"
    expect send("tracker", "START bowie_dick") == "OK 1"
    perform(["ADVANCE 5000"])
    expect record_of(1).outcome == :passed and record_of(1).hold?.seconds == 210

    expect send("tracker", "START bowie_dick") == "ERR pack_used"
    expect send("nurse", "OPEN clean") == "ERR not_passed"
    perform(["OPEN dirty"])
    expect send("porter", "UNLOAD") == `OK {"label":"p","kind":"test_pack","kg":7}`
    perform(["CLOSE dirty"])
    expect send("tracker", "START bowie_dick") == "ERR empty"
  })
}

test "a pack that fails only in drying puts the machine out of service once it's done" {
  with_server(() => {
    load("x textiles 10")
    perform(["START solid_134", "ADVANCE 1000", "OPEN clean", "UNLOAD", "CLOSE clean"])
    load("p test_pack 7")
    perform(["START bowie_dick", "ADVANCE 900", "SET leak 1000", "ADVANCE 1", "SET leak 0"])
    expect status().phase == "drying" and status().out_of_service is none

    perform(["ADVANCE 100"])
    record = record_of(2)
    expect record.outcome == :failed and record.hold?.seconds == 210
    expect record.failure is some(failure)
      and failure.reason == :no_vacuum
      and failure.second == 901
      and failure.gauges.pressure == 18.7
    expect last_steps(record, 3) == "drying 642, venting 942, done 955"
    expect status().out_of_service == ["bowie_dick"]
    expect send("tracker", "RECALL 2") == `OK {"loads":[{"cycle":1,"label":"x"}],"complete":true}`
  })
}

// ## Service and recalls

test "a leak is found, its loads are recalled, and it's mended" {
  with_server(() => {
    run_leak_test()
    perform(["SET leak 0.5"])
    run_load("tray-a instruments 12", "solid_134")
    run_load("heavy textiles 100", "solid_134")
    run_load("saline liquid 10", "liquid_121")
    expect status().out_of_service is none
    run_leak_test()
    expect status().out_of_service == ["leak_test"]
    recall = `OK {"since":1,"loads":[{"cycle":2,"label":"tray-a"},{"cycle":4,"label":"saline"}],`
      + `"complete":true}`
    expect send("tracker", "RECALL 5") == recall
    expect send("tracker", "RECALL 3") == "ERR not_a_failed_test"

    perform(["SET leak 0"])
    load("tray-b instruments 12")
    expect send("tracker", "START liquid_121") == "ERR wrong_program"
    expect send("tracker", "START solid_134") == "ERR out_of_service"
    unload("dirty")
    run_leak_test()
    expect status().out_of_service is none
    run_load("tray-b instruments 12", "solid_134")
    expect passes_of(7) == [true, true, false, true, false, true, true]
    expect send("tracker", "RECALL 5") == recall
  })
}

test "each test is owed separately" {
  with_server(() => {
    run_load("tray-a instruments 12", "solid_134")
    perform(["SET steam_air 1"])
    run_load("p test_pack 7", "bowie_dick")
    expect record_of(2).failure?.reason == :trapped_air
    expect send("tracker", "RECALL 2")
      == `OK {"loads":[{"cycle":1,"label":"tray-a"}],"complete":true}`
    perform(["SET leak 1"])
    run_leak_test()
    expect send("tracker", "STATUS")
      .contains(`"out_of_service":["leak_test","bowie_dick"],"dirty_door"`)

    perform(["SET leak 0", "SET steam_air 0"])
    run_leak_test()
    expect status().out_of_service == ["bowie_dick"]
    run_load("p test_pack 7", "bowie_dick")
    expect status().out_of_service is none
    expect passes_of(5) == [true, false, false, true, true]
  })
}

test "an aborted test takes the machine neither out of service nor back in" {
  with_server(() => {
    abort_leak_test()
    expect record_of(1).failure?.reason == :aborted and record_of(1).rise is none
    expect status().out_of_service is none
    expect send("tracker", "RECALL 1") == "ERR not_a_failed_test"

    perform(["SET leak 1"])
    run_leak_test()
    expect send("tracker", "RECALL 2") == `OK {"loads":[],"complete":true}`
    perform(["SET leak 0"])
    abort_leak_test()
    expect record_of(3).failure?.reason == :aborted and status().out_of_service == ["leak_test"]
  })
}

test "a good leak test that's aborted as it vents keeps its rise, but is still owed" {
  with_server(() => {
    perform(["SET leak 1", "START leak_test", "ADVANCE 1100", "SET leak 0"])
    perform(["START leak_test", "ADVANCE 1010", "ABORT", "ADVANCE 30"])
    expect_aborted(record_of(2), 1010, :venting)
    expect record_of(2).rise == 0
    expect status().out_of_service == ["leak_test"]
    expect send("tracker", "RECALL 2") == "ERR not_a_failed_test"
  })
}

test "a test that has failed puts the machine out of service, even after ABORT now" {
  with_server(() => {
    perform(["SET steam_air 1"])
    load("p test_pack 7")
    perform(["START bowie_dick", "ADVANCE 500"])
    expect status().phase == "drying"
    perform(["ABORT now", "ADVANCE 30"])
    record = record_of(1)
    expect record.outcome == :failed
    expect record.failure?.reason == :trapped_air and record.failure?.second == 432
    expect record.steps.any(step => step.phase is :venting and step.second == 500)
    expect status().out_of_service == ["bowie_dick"]
    expect send("tracker", "RECALL 1") == `OK {"loads":[],"complete":true}`
  })
}

test "an aborted cycle doesn't put a leaking machine back in service" {
  with_server(() => {
    perform(["SET leak 0.3", "START leak_test", "ADVANCE 1100"])
    expect record_of(1).outcome == :failed and record_of(1).rise == 2.7

    load("p test_pack 7")
    perform(["START bowie_dick", "ADVANCE 500", "ABORT now", "ADVANCE 30"])
    unload("dirty")
    perform(["START leak_test", "ADVANCE 1100"])
    expect record_of(3).failure?.reason == :leak and record_of(3).rise == 2.7
    expect status().out_of_service == ["leak_test"]
  })
}

// ## Clients that act at the same time

test "when clients start at once, only one cycle starts" {
  with_server(() => {
    load("tray instruments 5")
    programs = ["solid_134", "solid_121"]
    replies = simulate(only: [], () => tasks.map(programs, name => send(name, "START {name}")))
    expect replies.sorted() == ["ERR running", "OK 1"]

    winner = programs[replies.find("OK 1") else panic("one started")]
    expect send("tester", "ADVANCE 3600") == "OK"
    expect send("tracker", "RECORD 1").contains(`"outcome":"passed","program":"` + winner)
  })
}

test "when clients load at once, only one load goes in" {
  with_server(() => {
    expect send("porter", "OPEN dirty") == "OK"
    replies = simulate(only: [], () => tasks.map_index(3, i => send("{i}", "LOAD t{i} textiles 5")))
    expect replies.sorted() == ["ERR occupied", "ERR occupied", "OK"]

    winner = replies.find("OK") else panic("one went in")
    inside = `{"label":"t` + "{winner}" + `","kind":"textiles","kg":5}`
    expect send("porter", "STATUS").contains(inside)
    expect send("porter", "UNLOAD") == "OK {inside}"
  })
}

test "when both sides open an empty, clean chamber at once, only one door opens" {
  with_server(() => {
    load("tray instruments 5")
    perform(["START solid_134", "ADVANCE 3600", "OPEN clean", "UNLOAD", "CLOSE clean"])
    replies =
      simulate(only: [], () => tasks.map(["dirty", "clean"], door => send(door, "OPEN {door}")))
    expect replies.sorted() == ["ERR other_door_open", "OK"]
  })
}

test "a cycle doesn't start as a door opens" {
  with_server(() => {
    load("tray instruments 5")
    replies = simulate(
      only: [],
      () => tasks.map(["OPEN dirty", "START solid_134"], command => send(command, command)),
    )
    expect replies == ["OK", "ERR door_open"] or replies == ["ERR running", "OK 1"]
  })
}

test "when an abort races the end of a cycle, the record and the clean door agree" {
  with_server(() => {
    load("tray instruments 5")
    expect send("tracker", "START solid_134") == "OK 1"
    replies = simulate(
      only: [],
      () => tasks.map(["ABORT", "ADVANCE 3600"], command => send(command, command)),
    )
    expect send("tester", "ADVANCE 3600") == "OK"

    record = send("tracker", "RECORD 1")
    if replies == ["OK", "OK"] {
      expect record.contains(`"outcome":"failed","failure":{"reason":"aborted"`)
      expect send("nurse", "OPEN clean") == "ERR not_passed"
    } else {
      expect replies == ["ERR not_running", "OK"] and record.contains(`"outcome":"passed"`)
      expect send("nurse", "OPEN clean") == "OK"
    }
  })
}

test "when an abort races the failure of a test, the record and the service agree" {
  with_server(() => {
    perform(["SET leak 1", "START leak_test"])
    replies = simulate(
      only: [],
      () => tasks.map(["ABORT", "ADVANCE 5000"], command => send(command, command)),
    )
    perform(["ADVANCE 5000"])
    load("tray instruments 5")
    if replies == ["OK", "OK"] {
      expect record_of(1).failure?.reason == :aborted
      expect send("tracker", "START solid_134") == "OK 2"
    } else {
      expect replies == ["ERR not_running", "OK"] and record_of(1).failure?.reason == :leak
      expect send("tracker", "START solid_134") == "ERR out_of_service"
    }
  })
}

test "when both kinds of abort race the clock, the cycle fails once and isn't dried again" {
  with_server(() => {
    start_tray()
    perform(["ADVANCE 500"])
    replies = simulate(
      only: [],
      () => tasks.map(["ABORT", "ABORT now", "ADVANCE 5"], command => send(command, command)),
    )
    expect replies == ["OK", "OK", "OK"] and status().phase == "venting"
    perform(["ADVANCE 30"])
    record = record_of(1)
    held = record.hold?.seconds else panic("the hold had begun")
    expect held is 62 | 67
    expect_aborted(record, 438 + held, :holding)
    expect record.steps.count(step => step.phase is :venting) == 1
    expect send("nurse", "OPEN clean") == "ERR not_passed"
  })
}

// ## The clock

test "the clock keeps real time by default, and ADVANCE adds to it" {
  scenarios.run(main, settings: ["--listen", "127.0.0.1:8090"], () => {
    wait(10.2s)
    expect status().clock == 10
    expect send("tester", "ADVANCE 100") == "OK"
    wait(5s)
    expect status().clock == 115
  })
}

test "the clock catches up after a pause that's worth several days" {
  with_server_at(100, () => {
    wait(2h, jumps: 2)
    wait(1s)
    expect 720_100 <= status().clock <= 720_120
  })
}

test "at speed 0 the clock stands still" {
  with_server(() => {
    wait(1m)
    expect status().clock == 0
  })
}

test "a cycle goes on by itself after its client has gone" {
  with_server_at(100, () => {
    load("tray instruments 5")
    expect send("starter", "START solid_134") == "OK 1"
    scenarios.close("starter")
    wait(5s)
    expect send("tracker", "RECORD 1") == "ERR running"
    wait(10s)
    expect send("tracker", "RECORD 1").contains(`"outcome":"passed"`)
  })
}

// ## Lines and connections

test "a bad argument leaves the connection open, and an unknown command closes it" {
  with_server(() => {
    reply = write_bytes("stranger", "OPEN side\nHELLO\nOPEN dirty\n", 1s)
    expect reply.bytes() == "ERR bad_argument\nERR unknown_command\n"
    expect reply.is_closed()
    expect status().dirty_door == "unlocked"
  })
}

test "a label is measured in bytes" {
  with_server(() => {
    label = "é".repeat(100)
    perform(["OPEN dirty"])
    expect send("porter", "LOAD {label}a textiles 5") == "ERR bad_argument"
    expect send("porter", "LOAD {label} textiles 5") == "OK"
    expect send("porter", "UNLOAD") == `OK {"label":"` + label + `","kind":"textiles","kg":5}`
  })
}

test "a condition with too many decimal places is refused, and not rounded" {
  with_server(() => {
    expect send("tester", "SET steam_pressure 300.5") == "OK"
    expect send("tester", "SET superheat 0.25") == "OK"
    expect send("tester", "SET steam_pressure 300.55") == "ERR bad_argument"
    expect send("tester", "SET superheat 0.125") == "ERR bad_argument"
    expect send("tester", "STATUS")
      .ends_with(`"steam_pressure":300.5,"steam_air":0.00,"superheat":0.25}}`)
  })
}

test "a line may have 1,024 bytes" {
  with_server(() => {
    expect send("client", "CLOSE dirty".pad_end(1_024)) == "OK"
    expect send("client", "CLOSE dirty".pad_end(1_025)) == "ERR line_too_long"
  })
}

test "a line may end with CR LF, and an empty one closes the connection" {
  with_server(() => {
    expect write_bytes("client", "OPEN dirty\r\n", 1s).bytes() == "OK\n"
    reply = write_bytes("client", "\r\nCLOSE dirty\r\n", 1s)
    expect reply.bytes() == "ERR unknown_command\n" and reply.is_closed()
    expect status().dirty_door == "open"
  })
}

test "a line that never ends isn't run, and its connection is closed after 30 seconds" {
  with_server(() => {
    expect send("client", "OPEN dirty") == "OK"
    waiting = write_bytes("client", "CLOSE dirty", 29s)
    expect waiting.bytes().is_empty() and not waiting.is_closed()
    ended = write_bytes("client", "", 2s)
    expect ended.bytes().is_empty() and ended.is_closed()
    expect status().dirty_door == "open"
  })
}

test "a connection is closed after 2 hours of silence" {
  with_server(() => {
    expect send("client", "CLOSE dirty") == "OK"
    wait(119m)
    expect not write_bytes("client", "", 1s).is_closed()
    wait(2m)
    expect write_bytes("client", "", 1s).is_closed()
  })
}

// ## Starting and stopping the server

test "the exit code is 2 for a bad option, and 1 for a port that's in use" {
  starts: List<(Str, Int, Str)> = [
    ("--listen 127.0.0.1:8091 --speed 10001", 2, "--speed"),
    ("--speed 0", 2, "--listen"),
    ("--listen 127.0.0.1:8090", 1, "in use"),
  ]
  (arguments, exit_code, why) = each(starts)
  with_server(() => {
    ended = run_command(arguments)
    expect ended.exit_code == exit_code and ended.stdout == ""
    expect ended.stderr.contains(why)
  })
}

test "a shutdown doesn't wait for an idle client" {
  with_server_at(1, () => {
    expect send("client", "OPEN dirty") == "OK"
    since = checkpoint()
    send_sigterm()
    expect since.exit_codes() == [0]
    elapsed_ms = checkpoint().at - since.at
    expect elapsed_ms < 1000
  })
}
