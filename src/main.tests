// These tests run the real main on a simulated machine.
import server/scenarios { CommandResult, run_command, start_command, write_file }
import ./samples { files_of }

// F1 is 15 minutes late, and F2 waits for the truck that's fueling it.
fn with_day(scene: fn()) {
  scenarios.run(main, autostart: false, () => {
    save_day("day", ["F1,jet,A,10:00,10:15,10:30", "F2,jet,B,10:20,,10:45"])
    scene()
  })
}

fn save_day(folder: Str, flights: [Str], truck: Str = "T1,truck,A,06:00,12:00") {
  tasks = ["jet,fuel,20,truck,", "jet,board,5,,", "jet,close,1,,fuel + board"]
  files = files_of(flights, tasks, [truck], ["jet,fuel,board"], "A,B,5")
  write_file("{folder}/flights.csv", files.flights)
  write_file("{folder}/tasks.csv", files.tasks)
  write_file("{folder}/exclusions.csv", files.exclusions)
  write_file("{folder}/units.csv", files.units)
  write_file("{folder}/travel.csv", files.travel)
}

fn refusal(message: Str) -> CommandResult {
  CommandResult { exit_code: 2, stderr: "turnaround: {message}\n" }
}

test "run reports the day" with scenarios {
  stdout = """
    Flight  Aircraft  Gate  Due in  Arrived  Due out  Departed  Delay
    F1      jet       A     10:00   10:15    10:30    10:41        11
    F2      jet       B     10:20   10:20    10:45    11:01        16

    Flight  Delay  Share  Root cause
    F1         11     11  late arrival of F1
    F2         16     15  late arrival of F1
                       1  truck travel time

    Root cause          Minutes  Flights
    late arrival of F1       26        2
    truck travel time         1        1

    2 flights: 0 on time, 2 late. Total delay: 27 min.

    """
  with_day(() => { expect run_command("run day") == CommandResult { stdout } })
}

test "a flight that never departs is named, and the exit code is 1" with scenarios {
  stdout = """
    Flight  Aircraft  Gate  Due in  Arrived  Due out  Departed  Delay
    F1      jet       A     11:50   11:50    12:30    never         -
    F2      jet       A     13:00   13:00    13:30    never         -

    F1 never departs: the shifts leave nobody to do fuel (truck).
    F2 never departs: gate A is never vacated.

    2 flights: 0 on time, 0 late, 2 never departed. Total delay: 0 min.

    """
  with_day(() => {
    save_day("night", ["F1,jet,A,11:50,,12:30", "F2,jet,A,13:00,,13:30"])
    expect run_command("run night") == CommandResult { exit_code: 1, stdout }
  })
}

test "timeline shows everything, or just what's named" with scenarios {
  with_day(() => {
    everything = run_command("timeline day").stdout
    expect ["F1 (jet", "F2 (jet", "T1 (truck"].all(heading => everything.contains(heading))
    expect run_command("timeline day T1").stdout.starts_with("T1 (truck")
    expect run_command("timeline day T9") == refusal("there's no flight or unit called T9")
  })
}

test "explain takes a flight's name" with scenarios {
  with_day(() => {
    expect run_command("explain day F2").stdout.contains("because F1 arrived at 10:15, not 10:00")
    expect run_command("explain day T1") == refusal("there's no flight called T1")
  })
}

test "units can be added and removed for one run" with scenarios {
  with_day(() => {
    expect run_command("run day --add truck").stdout.ends_with("Total delay: 12 min.\n")
    expect run_command("timeline day --add T1 T1#2").stdout.contains("F2 fuel at B")
    expect run_command("run day --remove T1").exit_code == 1
    expect run_command("run day --add tug") == refusal("--add: there's no unit or kind called tug")
    expect run_command("run day --remove T2") == refusal("--remove: there's no unit called T2")
  })
}

test "compare sets a day beside another, or beside itself with one more truck" with scenarios {
  with_day(() => {
    expect run_command("compare day --add truck").stdout.ends_with("both: 15 min less delay.\n")
    save_day("punctual", ["F1,jet,A,10:00,,10:30", "F2,jet,B,10:20,,10:45"])
    expect run_command("compare punctual day").stdout.ends_with("both: 26 min more delay.\n")
    expect run_command("compare day --remove T1").exit_code == 1
    expect run_command("compare day") == refusal("compare needs a second day, --add or --remove")
  })
}

test "a day may have no flights" with scenarios {
  with_day(() => {
    save_day("quiet", [])
    result = run_command("run quiet")
    expect result.exit_code == 0 and result.stdout.contains("0 flights")
  })
}

test "a missing or mistaken file is refused" with scenarios {
  with_day(() => {
    expect run_command("run nowhere") == refusal("nowhere/flights.csv: no such file or folder")
    save_day("typo", ["F1,jet,Z,10:00,,10:30"])
    expect run_command("run typo")
      == refusal("typo/flights.csv, line 2: the gate Z isn't in travel.csv")
  })
}

test "an arrival that's 20 hours late is refused, as a slip at midnight" with scenarios {
  with_day(() => {
    save_day("late", ["F1,jet,A,00:05,20:04,00:31"], "T1,truck,A,,")
    expect run_command("run late").stdout.contains("F1       1199   1199  late arrival of F1")
    save_day("slip", ["F1,jet,A,00:05,{each("20:05", "23:55")},00:31"], "T1,truck,A,,")
    reason = "actual_in is 20 hours or more after due_in (write 01:00 next day as 25:00)"
    expect run_command("run slip") == refusal("slip/flights.csv, line 2: {reason}")
  })
}

test "a reader that goes away ends the tool with 141" with scenarios {
  with_day(() => {
    process = start_command("run day")
    process.close_output()
    expect process.wait_for_exit(1m) == 141
  })
}
