// These tests run the real main on a simulated machine. They're grouped by command.
import server/scenarios { CommandResult, run_command, start_command, write_file }
import ./samples { files_of, slices }

// Plays the scene on a machine that has these files in the folder "day".
fn with_day(files: Files, scene: fn()) {
  scenarios.run(main, autostart: false, () => {
    save_files("day", files)
    scene()
  })
}

fn save_files(folder: Str, files: Files) {
  write_file("{folder}/flights.csv", files.flights)
  write_file("{folder}/tasks.csv", files.tasks)
  write_file("{folder}/exclusions.csv", files.exclusions)
  write_file("{folder}/units.csv", files.units)
  write_file("{folder}/travel.csv", files.travel)
}

fn refusal(message: Str) -> CommandResult {
  CommandResult { exit_code: 2, stderr: "turnaround: {message}\n" }
}

const three_gates = "A1,A2,0\nA2,A3,0"

// Jets whose fuel and board are a pair, at two gates that are 5 min apart.
fn paired_tasks(flights: [Str], truck: Str = "T1,truck,A,06:00,12:00") -> Files {
  tasks = ["jet,fuel,20,truck,", "jet,board,5,,", "jet,close,1,,fuel + board"]
  files_of(flights, tasks, [truck], ["jet,fuel,board"], "A,B,5")
}

// F1 is 15 minutes late, and F2 waits for the truck that's fueling it.
fn one_late_jet() -> Files {
  paired_tasks(["F1,jet,A,10:00,10:15,10:30", "F2,jet,B,10:20,,10:45"])
}

// A jet is fueled and then boarded. A prop needs a tug, which goes off at 06:05.
fn jets_and_props(flights: [Str], trucks: [Str] = ["Truck1,fuel truck,A1,,"]) -> Files {
  tasks = ["jet,fuel,20,fuel truck,", "jet,board,10,,fuel", "prop,tow,10,tug,"]
  units = trucks + ["Tug1,tug,A1,05:00,06:05"]
  files_of(flights, tasks, units, travel: "A1,A2,0")
}

// C2's 35 min shift can't hold its 15 min trip and the 25 min task.
fn useless_crew() -> Files {
  flights = ["F1,jet,A1,06:10,06:40,07:10", "F2,jet,A2,06:15,,06:50", "F3,jet,A2,06:30,,07:15"]
  units = ["C1,crew,A1,,", "C2,crew,Depot,06:10,06:45"]
  files_of(flights, ["jet,clean,25,crew,"], units, travel: "A1,A2,10\nDepot,A1,15\nDepot,A2,15")
}

// --- run ---

test "run reports the day" with scenarios {
  stdout = """
    Flight  Aircraft  Gate  Due in  Arrived  Due out  Departed  Delay
    F1      jet       A     10:00   10:15    10:30    10:41        11
    F2      jet       B     10:20   10:20    10:45    11:01        16

    Flight  Delay  Share  Root cause
    F1         11     11  late arrival of F1
    F2         16     15  late arrival of F1
                       1  truck travel time

    Root cause          Minutes  Flights
    late arrival of F1       26        2
    truck travel time         1        1

    2 flights: 0 on time, 2 late. Total delay: 27 min.

    """
  with_day(one_late_jet(), () => { expect run_command("run day") == CommandResult { stdout } })
}

test "a day may have no flights" with scenarios {
  with_day(paired_tasks([]), () => {
    result = run_command("run day")
    expect result.exit_code == 0 and result.stdout.contains("0 flights")
  })
}

test "a flight that never departs is named, and the exit code is 1" with scenarios {
  stdout = """
    Flight  Aircraft  Gate  Due in  Arrived  Due out  Departed  Delay
    F1      jet       A     11:50   11:50    12:30    never         -
    F2      jet       A     13:00   13:00    13:30    never         -

    F1 never departs: the shifts leave nobody to do fuel (truck).
    F2 never departs: gate A is never vacated.

    2 flights: 0 on time, 0 late, 2 never departed. Total delay: 0 min.

    """
  with_day(paired_tasks(["F1,jet,A,11:50,,12:30", "F2,jet,A,13:00,,13:30"]), () => {
    expect run_command("run day") == CommandResult { exit_code: 1, stdout }
  })
}

test "flights that never depart are reported apart from the delays" with scenarios {
  flights = ["F1,jet,A1,06:00,,06:30", "F2,prop,A1,07:00,,07:30", "F3,prop,A2,07:00,07:27,07:30"]
  tasks = ["jet,fuel,20,truck,", "prop,wash,10,,"]
  units = ["T1,truck,A1,05:00,06:19"]
  stdout = """
    Flight  Aircraft  Gate  Due in  Arrived  Due out  Departed  Delay
    F1      jet       A1    06:00   06:00    06:30    never         -
    F2      prop      A1    07:00   07:00    07:30    never         -
    F3      prop      A2    07:00   07:27    07:30    07:37         7

    F1 never departs: the shifts leave nobody to do fuel (truck).
    F2 never departs: gate A1 is never vacated.

    Flight  Delay  Share  Root cause
    F3          7      7  late arrival of F3

    Root cause          Minutes  Flights
    late arrival of F3        7        1

    3 flights: 0 on time, 1 late, 2 never departed. Total delay: 7 min.

    """
  with_day(files_of(flights, tasks, units, travel: "A1,A2,0"), () => {
    expect run_command("run day") == CommandResult { exit_code: 1, stdout }
  })
}

test "an aircraft that never leaves never comes back" with scenarios {
  flights = [
    "F1,prop,A1,06:00,,06:30,,",
    "F2,prop,A2,08:00,,08:30,F1,60",
    "F3,jet,A2,08:10,,08:40,,",
  ]
  stdout = """
    Flight  Aircraft  Gate  Due in  Arrived  Due out  Departed  Delay
    F1      prop      A1    06:00   06:00    06:30    never         -
    F2      prop      A2    08:00   never    08:30    never         -
    F3      jet       A2    08:10   08:10    08:40    08:40         0

    F1 never departs: the shifts leave nobody to do tow (tug).
    F2 never departs: its aircraft never leaves as F1.

    3 flights: 1 on time, 0 late, 2 never departed. Total delay: 0 min.

    """
  with_day(jets_and_props(flights), () => {
    expect run_command("run day") == CommandResult { exit_code: 1, stdout }
    unseen =
      "F2 (prop, gate A2): never arrived\n  F2 never departs: its aircraft never leaves as F1.\n"
    expect run_command("explain day F2") == CommandResult { exit_code: 1, stdout: unseen }
    expect run_command("timeline day F2").stdout.starts_with(unseen)
  })
}

test "a late departure comes back, less the slack in the gap" with scenarios {
  flights = [
    "F1,jet,A1,06:00,06:20,06:30,,",
    "F2,jet,A1,08:00,,08:30,F1,",
    "F3,jet,A2,08:10,,09:00,,",
    "F4,jet,A1,10:00,,10:30,F2,85",
    "F5,jet,A2,11:00,,11:30,F3,100",
  ]
  stdout = """
    Flight  Aircraft  Gate  Due in  Arrived  Due out  Departed  Delay
    F1      jet       A1    06:00   06:20    06:30    06:50        20
    F2      jet       A1    08:00   08:20    08:30    09:00        30
    F3      jet       A2    08:10   08:10    09:00    09:00         0
    F4      jet       A1    10:00   10:25    10:30    10:55        25
    F5      jet       A2    11:00   11:00    11:30    11:30         0

    Flight  Delay  Share  Root cause
    F1         20     20  late arrival of F1
    F2         30     20  late arrival of F1
                      10  fuel truck shortage
    F4         25     15  late arrival of F1
                      10  fuel truck shortage

    Root cause           Minutes  Flights
    late arrival of F1        55        3
    fuel truck shortage       20        2

    5 flights: 2 on time, 3 late. Total delay: 75 min.

    """
  with_day(jets_and_props(flights), () => {
    expect run_command("run day") == CommandResult { stdout }
  })
}

test "a return is its own late arrival if its actual_in is later, or they tie" with scenarios {
  flights = [
    "F1,jet,A1,06:00,06:20,06:30,,",
    "F2,jet,A1,08:00,08:20,08:30,F1,",
    "F3,jet,A2,09:00,09:21,09:30,,",
    "F4,jet,A2,11:00,11:05,11:30,F3,",
    "F5,jet,A1,12:00,12:22,12:30,,",
    "F6,jet,A1,14:00,,14:30,F5,",
  ]
  stdout = """
    Flight  Aircraft  Gate  Due in  Arrived  Due out  Departed  Delay
    F1      jet       A1    06:00   06:20    06:30    06:50        20
    F2      jet       A1    08:00   08:20    08:30    08:50        20
    F3      jet       A2    09:00   09:21    09:30    09:51        21
    F4      jet       A2    11:00   11:21    11:30    11:51        21
    F5      jet       A1    12:00   12:22    12:30    12:52        22
    F6      jet       A1    14:00   14:22    14:30    14:55        25

    Flight  Delay  Share  Root cause
    F1         20     20  late arrival of F1
    F2         20     20  late arrival of F2
    F3         21     21  late arrival of F3
    F4         21     21  late arrival of F3
    F5         22     22  late arrival of F5
    F6         25     25  no fuel truck on shift

    Root cause              Minutes  Flights
    late arrival of F3           42        2
    no fuel truck on shift       25        1
    late arrival of F5           22        1
    late arrival of F1           20        1
    late arrival of F2           20        1

    6 flights: 0 on time, 6 late. Total delay: 129 min.

    """
  shifts = ["Truck1,fuel truck,A1,,13:00", "Truck1,fuel truck,A1,14:25,"]
  with_day(jets_and_props(flights, shifts), () => {
    expect run_command("run day") == CommandResult { stdout }
  })
}

test "a slot holds a flight, and reaches others through its gate and a truck" with scenarios {
  flights = [
    "F1,jet,A1,06:00,,06:30,06:50",
    "F2,jet,A1,06:35,,07:05,",
    "F3,jet,A2,07:00,,07:30,",
    "F4,jet,A2,09:00,,09:40,09:40",
  ]
  stdout = """
    Flight  Aircraft  Gate  Due in  Arrived  Due out  Departed  Delay
    F1      jet       A1    06:00   06:00    06:30    06:50        20
    F2      jet       A1    06:35   06:35    07:05    07:20        15
    F3      jet       A2    07:00   07:00    07:30    07:40        10
    F4      jet       A2    09:00   09:00    09:40    09:40         0

    Flight  Delay  Share  Root cause
    F1         20     20  departure slot of F1
    F2         15     15  departure slot of F1
    F3         10     10  departure slot of F1

    Root cause            Minutes  Flights
    departure slot of F1       45        3

    4 flights: 1 on time, 3 late. Total delay: 45 min.

    """
  with_day(jets_and_props(flights), () => {
    expect run_command("run day") == CommandResult { stdout }
  })
}

test "a flight with a slot keeps its place in the queues, and its tasks don't wait" with scenarios {
  flights = [
    "F1,jet,A1,06:00,,06:35,07:00",
    "F2,jet,A2,06:00,,06:40,",
  ]
  stdout = """
    Flight  Aircraft  Gate  Due in  Arrived  Due out  Departed  Delay
    F1      jet       A1    06:00   06:00    06:35    07:00        25
    F2      jet       A2    06:00   06:00    06:40    06:50        10

    Flight  Delay  Share  Root cause
    F1         25     25  departure slot of F1
    F2         10     10  fuel truck shortage

    Root cause            Minutes  Flights
    departure slot of F1       25        1
    fuel truck shortage        10        1

    2 flights: 0 on time, 2 late. Total delay: 35 min.

    """
  with_day(jets_and_props(flights), () => {
    expect run_command("run day") == CommandResult { stdout }
  })
}

// F1's work ends at 06:15 and F2's at 08:30. F3's ends in the very minute of its slot.
test "a slot that outlasts the work gets the whole delay, however short the ground time"
    with scenarios {
  flights = [
    "F1,jet,A1,06:00,05:45,06:25,06:30",
    "F2,jet,A1,08:00,,08:25,08:45",
    "F3,jet,A1,10:00,,10:20,10:30",
  ]
  stdout = """
    Flight  Aircraft  Gate  Due in  Arrived  Due out  Departed  Delay
    F1      jet       A1    06:00   05:45    06:25    06:30         5
    F2      jet       A1    08:00   08:00    08:25    08:45        20
    F3      jet       A1    10:00   10:00    10:20    10:30        10

    Flight  Delay  Share  Root cause
    F1          5      5  departure slot of F1
    F2         20     20  departure slot of F2
    F3         10     10  too little ground time scheduled for F3

    Root cause                               Minutes  Flights
    departure slot of F2                          20        1
    too little ground time scheduled for F3       10        1
    departure slot of F1                           5        1

    3 flights: 0 on time, 3 late. Total delay: 35 min.

    """
  files = files_of(flights, ["jet,fuel,30,truck,"], ["T1,truck,A1,,"], travel: three_gates)
  with_day(files, () => { expect run_command("run day") == CommandResult { stdout } })
}

test "of two tasks that end together, the earlier row is blamed, whichever `after` lists first"
    with scenarios {
  after = each("fuel + load", "load + fuel")
  tasks: List<Text> = ["jet,fuel,20,truck,", "jet,load,10,crew,", "jet,close,5,,{after}"]
  units = ["T1,truck,A1,06:30,", "C1,crew,A1,06:40,"]
  stdout = """
    Flight  Aircraft  Gate  Due in  Arrived  Due out  Departed  Delay
    F1      jet       A1    06:00   06:00    06:30    06:55        25

    Flight  Delay  Share  Root cause
    F1         25     25  no truck on shift

    Root cause         Minutes  Flights
    no truck on shift       25        1

    1 flight: 0 on time, 1 late. Total delay: 25 min.

    """
  files = files_of(["F1,jet,A1,06:00,,06:30"], slices(tasks), units, travel: three_gates)
  with_day(files, () => { expect run_command("run day") == CommandResult { stdout } })
}

// The one crew has 45 min of work from 06:30, whichever task goes first.
test "a holdup that only changed the order of a crew's tasks gets no blame" with scenarios {
  tasks = ["jet,unload,15,crew,", "jet,fuel,20,,", "jet,load,15,crew,unload", "jet,clean,15,crew,"]
  (units, pairs) = (["C1,crew,A1,06:30,"], ["jet,unload,fuel"])
  stdout = """
    Flight  Aircraft  Gate  Due in  Arrived  Due out  Departed  Delay
    F1      jet       A1    06:00   06:15    06:40    07:15        35

    Flight  Delay  Share  Root cause
    F1         35     20  no crew on shift
                      15  crew shortage

    Root cause        Minutes  Flights
    no crew on shift       20        1
    crew shortage          15        1

    1 flight: 0 on time, 1 late. Total delay: 35 min.

    """
  files = files_of(["F1,jet,A1,06:00,06:15,06:40"], tasks, units, pairs, three_gates)
  with_day(files, () => { expect run_command("run day") == CommandResult { stdout } })
}

test "a shift that only changed which of a pair went first gets no blame" with scenarios {
  flights = ["F1,jet,A1,06:00,,06:25"]
  tasks = ["jet,fuel,20,truck,", "jet,board,20,,", "jet,water,5,truck,"]
  units = ["T1,truck,A1,06:15,"]
  stdout = """
    Flight  Aircraft  Gate  Due in  Arrived  Due out  Departed  Delay
    F1      jet       A1    06:00   06:00    06:25    06:45        20

    Flight  Delay  Share  Root cause
    F1         20     20  fuel can't overlap board on the jet

    Root cause                           Minutes  Flights
    fuel can't overlap board on the jet       20        1

    1 flight: 0 on time, 1 late. Total delay: 20 min.

    """
  files = files_of(flights, tasks, units, ["jet,fuel,board", "jet,board,water"], "A1,A2,0")
  with_day(files, () => { expect run_command("run day") == CommandResult { stdout } })
}

test "an evening crew doesn't turn a morning wait for a shift into a shortage" with scenarios {
  flights = ["F1,jet,A1,06:00,,06:35", "F2,jet,A2,06:05,,06:55", "F3,jet,A3,07:25,,08:30"]
  tasks = ["jet,unload,15,crew,", "jet,load,20,crew,unload"]
  units = ["C1,crew,A1,07:25,", "C2,crew,A1,18:00,23:00"]
  stdout = """
    Flight  Aircraft  Gate  Due in  Arrived  Due out  Departed  Delay
    F1      jet       A1    06:00   06:00    06:35    08:30       115
    F2      jet       A2    06:05   06:05    06:55    08:50       115
    F3      jet       A3    07:25   07:25    08:30    09:10        40

    Flight  Delay  Share  Root cause
    F1        115     85  no crew on shift
                      30  crew shortage
    F2        115     80  no crew on shift
                      35  crew shortage
    F3         40     40  crew shortage

    Root cause        Minutes  Flights
    no crew on shift      165        2
    crew shortage         105        3

    3 flights: 0 on time, 3 late. Total delay: 270 min.

    """
  files = files_of(flights, tasks, units, travel: three_gates)
  command = each("run day", "run day --remove C2")
  with_day(files, () => { expect run_command(command) == CommandResult { stdout } })
}

test "a crew that can't do any job moves no blame" with scenarios {
  stdout = """
    Flight  Aircraft  Gate  Due in  Arrived  Due out  Departed  Delay
    F1      jet       A1    06:10   06:40    07:10    07:15         5
    F2      jet       A2    06:15   06:15    06:50    06:50         0
    F3      jet       A2    06:30   06:30    07:15    07:50        35

    Flight  Delay  Share  Root cause
    F1          5      4  crew travel time
                       1  late arrival of F1
    F3         35     25  crew shortage
                      10  crew travel time

    Root cause          Minutes  Flights
    crew shortage            25        1
    crew travel time         14        2
    late arrival of F1        1        1

    3 flights: 1 on time, 2 late. Total delay: 40 min.

    """
  with_day(useless_crew(), () => { expect run_command("run day") == CommandResult { stdout } })
}

// --- timeline ---

test "timeline shows everything, or just what's named" with scenarios {
  with_day(one_late_jet(), () => {
    everything = run_command("timeline day").stdout
    expect ["F1 (jet", "F2 (jet", "T1 (truck"].all(heading => everything.contains(heading))
    expect run_command("timeline day T1").stdout.starts_with("T1 (truck")
    expect run_command("timeline day T9") == refusal("there's no flight or unit called T9")
  })
}

test "an early flight is held off its gate while one ahead of it has yet to leave" with scenarios {
  flights = [
    "F1,jet,A1,06:00,06:40,06:30,,",
    "F2,jet,A2,07:00,,07:30,F1,",
    "F3,jet,A2,07:35,07:00,08:05,,",
  ]
  stdout = """
    F2 (jet, gate A2): arrived 07:40 (40 min late), got its gate 08:05, departed 08:35 (65 min late)
      Task   Ready  Start  End    With    08:05, 1 min a column
      fuel   08:05  08:05  08:25  Truck1  ████████████████████
      board  08:25  08:25  08:35                              ██████████

    F3 (jet, gate A2): arrived 07:00 (35 min early), got its gate 07:10, departed 08:05 (on time)
      Task   Ready  Start  End    With    07:10, 2 min a column
      fuel   07:10  07:10  07:30  Truck1  ██████████                 |
      board  07:30  07:30  07:40                    █████            |

    █ working   · waiting   | due out

    """
  with_day(jets_and_props(flights), () => {
    expect run_command("timeline day F2 F3") == CommandResult { stdout }
  })
}

test "a copy of a unit has its base and its shifts, and is made before any is removed"
    with scenarios {
  flights = ["F1,jet,A2,06:00,,06:40", "F2,jet,A1,06:10,,07:00", "F3,jet,A2,06:50,,07:20"]
  tasks = ["jet,fuel,20,truck,"]
  units = ["T1,truck,Depot,06:00,07:00", "T1,truck,Depot,07:30,"]
  stdout = """
    T1#2 (truck, 06:00-07:00, from 07:30): worked 60 min, traveled 16 min
      06:00-06:07  travel from Depot to A2
      06:07-06:27  F1 fuel at A2
      06:27-06:33  travel from A2 to A1
      06:33-06:53  F2 fuel at A1
      07:30-07:33  travel from A1 to A2
      07:33-07:53  F3 fuel at A2

    """
  with_day(files_of(flights, tasks, units, travel: "Depot,A1,4\nA1,A2,3\nA2,A1,6"), () => {
    expect run_command("timeline day T1#2 --remove T1 --add truck") == CommandResult { stdout }
  })
}

// --- explain ---

test "explain takes a flight's name" with scenarios {
  with_day(one_late_jet(), () => {
    expect run_command("explain day F2").stdout.contains("because F1 arrived at 10:15, not 10:00")
    expect run_command("explain day T1") == refusal("there's no flight called T1")
  })
}

test "explain follows a wait for a gate back to what kept the flight ahead there" with scenarios {
  flights = ["F1,jet,A1,06:00,,06:30", "F2,prop,A1,06:22,,06:32"]
  tasks = ["jet,fuel,20,truck,", "jet,board,15,,", "prop,wash,10,,"]
  units = ["T1,truck,A1,,"]
  stdout = """
    F2 (prop, gate A1): arrived 06:22 (on time), got its gate 06:35, departed 06:45 (13 min late)
      Task  Ready  Start  End    With  06:35, 1 min a column
      wash  06:35  06:35  06:45        ██████████

    8 min: two flights need gate A1
      F2 waited for gate A1, which F1 had until 06:35

    5 min: fuel can't overlap board on the jet
      F2 waited for gate A1, which F1 had until 06:35
        because F1 board couldn't overlap F1 fuel until 06:20

    """
  with_day(files_of(flights, tasks, units, ["jet,board,fuel"], "A1,A2,0"), () => {
    expect run_command("explain day F2") == CommandResult { stdout }
  })
}

test "explain shows each route by which a cause came" with scenarios {
  flights = ["F1,prop,A1,05:55,,08:00", "F2,prop,A2,06:22,,08:00", "F3,jet,A3,06:00,,06:28"]
  tasks = [
    "jet,unload,10,crew,", "jet,clean,10,,unload", "jet,load,10,crew,clean", "prop,load,10,crew,",
  ]
  units = ["C1,crew,A1,,"]
  stdout = """
    F3 (jet, gate A3): arrived 06:00 (on time), departed 06:42 (14 min late)
      Task    Ready  Start  End    With  06:00, 2 min a column
      unload  06:00  06:05  06:15  C1    ··█████       |
      clean   06:15  06:15  06:25               █████  |
      load    06:25  06:32  06:42  C1                ··|·█████

    12 min: crew shortage
      5 min: F3 unload waited for C1, which was on F1 load until 06:05
      7 min: F3 load waited for C1, which was on F2 load until 06:32

    2 min: too little ground time scheduled for F3
      F3 was given 28 min for 30 min of tasks

    """
  with_day(files_of(flights, tasks, units, travel: "A1,A2,0\nA2,A3,0"), () => {
    expect run_command("explain day F3") == CommandResult { stdout }
  })
}

test "explain follows a chain through an aircraft's return" with scenarios {
  flights = [
    "F1,jet,A1,06:00,06:30,06:30,,",
    "F2,jet,A1,08:00,,08:30,F1,80",
    "F3,jet,A2,08:25,,08:55,,",
  ]
  stdout = """
    F3 (jet, gate A2): arrived 08:25 (on time), departed 09:10 (15 min late)
      Task   Ready  Start  End    With    08:25, 2 min a column
      fuel   08:25  08:40  09:00  Truck1  ·······██████████
      board  09:00  09:00  09:10                         | █████

    15 min: late arrival of F1
      F3 fuel waited for Truck1, which was on F2 fuel until 08:40
        because F2 waited for its aircraft, which left as F1 at 07:00
        because F1 arrived at 06:30, not 06:00

    """
  with_day(jets_and_props(flights), () => {
    expect run_command("explain day F3") == CommandResult { stdout }
  })
}

test "explain ends at the slot, which the chart doesn't show" with scenarios {
  flights = ["F1,jet,A1,23:15,,23:50,24:10"]
  stdout = """
    F1 (jet, gate A1): arrived 23:15 (on time), departed 24:10 (20 min late)
      Task   Ready  Start  End    With    23:15, 1 min a column
      fuel   23:15  23:15  23:35  Truck1  ████████████████████               |
      board  23:35  23:35  23:45                              ██████████     |

    20 min: departure slot of F1
      F1 couldn't leave before its slot at 24:10

    """
  with_day(jets_and_props(flights), () => {
    expect run_command("explain day F1") == CommandResult { stdout }
  })
}

test "an aircraft's time away starts once it has left at its slot" with scenarios {
  flights = [
    "F1,jet,A1,06:00,,06:35,,,06:55",
    "F2,jet,A2,08:00,,08:30,F1,80,",
  ]
  stdout = """
    F2 (jet, gate A2): arrived 08:15 (15 min late), departed 08:45 (15 min late)
      Task   Ready  Start  End    With    08:15, 1 min a column
      fuel   08:15  08:15  08:35  Truck1  ████████████████████
      board  08:35  08:35  08:45                         |    ██████████

    15 min: departure slot of F1
      F2 waited for its aircraft, which left as F1 at 06:55
        because F1 couldn't leave before its slot at 06:55

    """
  with_day(jets_and_props(flights), () => {
    expect run_command("explain day F2") == CommandResult { stdout }
  })
}

// --- compare ---

test "compare sets a day beside another, or beside itself with one more truck" with scenarios {
  with_day(one_late_jet(), () => {
    expect run_command("compare day --add truck").stdout.ends_with("both: 15 min less delay.\n")
    save_files("punctual", paired_tasks(["F1,jet,A,10:00,,10:30", "F2,jet,B,10:20,,10:45"]))
    expect run_command("compare punctual day").stdout.ends_with("both: 26 min more delay.\n")
    expect run_command("compare day --remove T1").exit_code == 1
    expect run_command("compare day") == refusal("compare needs a second day, --add or --remove")
  })
}

test "compare matches flights by name, and leaves out those that don't depart in both"
    with scenarios {
  flights = ["F1,jet,A1,06:00,06:05,06:20", "F2,jet,A2,07:00,07:30,07:20", "F3,jet,A1,05:00,,05:30"]
  others = ["F4,jet,A1,05:00,,05:18", "F2,jet,A2,07:00,07:30,07:20", "F1,jet,A1,06:00,06:09,06:20"]
  tasks = ["jet,fuel,20,truck,"]
  stdout = """
    Flight  Before   After  Change
    F1           5       9      +4
    F2          30   never
    F3           0  absent
    F4      absent       2

    Root cause                               Before  After  Change
    late arrival of F2                           30      0     -30
    late arrival of F1                            5      9      +4
    too little ground time scheduled for F4       0      2      +2

    Before: 3 flights: 1 on time, 2 late. Total delay: 35 min.
    After:  3 flights: 0 on time, 2 late, 1 never departed. Total delay: 11 min.
    Over the 1 flight that departed in both: 4 min more delay.

    """
  with_day(files_of(flights, tasks, ["T1,truck,A1,,"], travel: "A1,A2,0"), () => {
    save_files("other", files_of(others, tasks, ["T1,truck,A1,,07:00"], travel: "A1,A2,0"))
    expect run_command("compare day other") == CommandResult { exit_code: 1, stdout }
  })
}

test "each side of compare works out its own arrivals" with scenarios {
  flights = [
    "F3,jet,A2,08:00,,08:30,F2,85",
    "F1,jet,A2,05:55,,06:35,,",
    "F2,jet,A1,06:00,,06:30,,",
  ]
  stdout = """
    Flight  Before  After  Change
    F3          10      0     -10
    F1           0      0
    F2          15      0     -15

    Root cause           Before  After  Change
    fuel truck shortage      25      0     -25

    Before: 3 flights: 1 on time, 2 late. Total delay: 25 min.
    After:  3 flights: 3 on time, 0 late. Total delay: 0 min.
    Over the 3 flights that departed in both: 25 min less delay.

    """
  with_day(jets_and_props(flights), () => {
    expect run_command("compare day --add 'fuel truck'") == CommandResult { stdout }
  })
}

test "compare shows what an earlier slot saves" with scenarios {
  second = "F2,jet,A1,06:40,,07:10,"
  stdout = """
    Flight  Before  After  Change
    F1          20      5     -15
    F2          15      0     -15

    Root cause            Before  After  Change
    departure slot of F1      35      5     -30

    Before: 2 flights: 0 on time, 2 late. Total delay: 35 min.
    After:  2 flights: 1 on time, 1 late. Total delay: 5 min.
    Over the 2 flights that departed in both: 30 min less delay.

    """
  with_day(jets_and_props(["F1,jet,A1,06:00,,06:35,06:55", second]), () => {
    save_files("other", jets_and_props(["F1,jet,A1,06:00,,06:35,06:40", second]))
    expect run_command("compare day other") == CommandResult { stdout }
  })
}

test "compare shows no change without a crew that can't do any job" with scenarios {
  stdout = """
    Flight  Before  After  Change
    F1           5      5
    F2           0      0
    F3          35     35

    Root cause          Before  After  Change
    crew shortage           25     25
    crew travel time        14     14
    late arrival of F1       1      1

    Before: 3 flights: 1 on time, 2 late. Total delay: 40 min.
    After:  3 flights: 1 on time, 2 late. Total delay: 40 min.
    Over the 3 flights that departed in both: no change in delay.

    """
  with_day(useless_crew(), () => {
    expect run_command("compare day --remove C2") == CommandResult { stdout }
  })
}

// --- Every command: its options, its output and mistakes in the files ---

test "units can be added and removed for one run" with scenarios {
  with_day(one_late_jet(), () => {
    expect run_command("run day --add truck").stdout.ends_with("Total delay: 12 min.\n")
    expect run_command("timeline day --add T1 T1#2").stdout.contains("F2 fuel at B")
    expect run_command("run day --remove T1").exit_code == 1
    expect run_command("run day --add tug") == refusal("--add: there's no unit or kind called tug")
    expect run_command("run day --remove T2") == refusal("--remove: there's no unit called T2")
  })
}

test "a reader that goes away ends the tool with 141" with scenarios {
  with_day(one_late_jet(), () => {
    process = start_command("run day")
    process.close_output()
    expect process.wait_for_exit(1m) == 141
  })
}

test "a spreadsheet's export is read, whatever the order and the case of its headings"
    with scenarios {
  rows = [
    "Gate,Flight,Notes,Aircraft,DUE_IN,Due_Out,Actual_In",
    ",,,,,,",
    `A1, F1 ,"full, two wheelchairs",jet,6:00,6:20,`,
  ]
  tasks = ["jet,fuel,20,truck,", "jet,board,5,,"]
  others = files_of([], tasks, ["T1,truck,Depot,06:00,"], ["jet,fuel,board"], "Depot,A1,5")
  stdout = """
    Flight  Aircraft  Gate  Due in  Arrived  Due out  Departed  Delay
    F1      jet       A1    06:00   06:00    06:20    06:25         5

    Flight  Delay  Share  Root cause
    F1          5      5  truck travel time

    Root cause         Minutes  Flights
    truck travel time        5        1

    1 flight: 0 on time, 1 late. Total delay: 5 min.

    """
  with_day(Files { ..others, flights: "{rows.join("\r\n")}\r\n" }, () => {
    expect run_command("run day") == CommandResult { stdout }
  })
}

test "a missing or mistaken file is refused" with scenarios {
  with_day(one_late_jet(), () => {
    expect run_command("run nowhere") == refusal("nowhere/flights.csv: no such file or folder")
    save_files("typo", paired_tasks(["F1,jet,Z,10:00,,10:30"]))
    expect run_command("run typo")
      == refusal("typo/flights.csv, line 2: the gate Z isn't in travel.csv")
  })
}

test "tasks that follow each other in a circle are refused" with scenarios {
  tasks = ["jet,fuel,20,truck,board", "jet,board,5,,fuel"]
  with_day(
    files_of(["F1,jet,A1,06:00,,06:30"], tasks, ["T1,truck,A1,,"], travel: "A1,A2,0"),
    () => {
      reason = "the order is circular: fuel after board after fuel"
      expect run_command("run day") == refusal("day/tasks.csv, line 2: {reason}")
    },
  )
}

test "an arrival that's 20 hours late is refused, as a slip at midnight" with scenarios {
  with_day(paired_tasks(["F1,jet,A,00:05,20:04,00:31"], "T1,truck,A,,"), () => {
    expect run_command("run day").stdout.contains("F1       1199   1199  late arrival of F1")
    save_files(
      "slip",
      paired_tasks(["F1,jet,A,00:05,{each("20:05", "23:55")},00:31"], "T1,truck,A,,"),
    )
    reason = "actual_in is 20 hours or more after due_in (write 01:00 next day as 25:00)"
    expect run_command("run slip") == refusal("slip/flights.csv, line 2: {reason}")
  })
}

test "a mistake in previous or away is refused, with its line and its column" with scenarios {
  first = "F1,jet,A1,06:00,,06:30,,"
  with_day(jets_and_props([first, "F2,jet,A1,08:00,,08:30,F1,91"]), () => {
    reason = "away must be a whole number from 1 to 90, the scheduled gap"
    expect run_command("run day") == refusal("day/flights.csv, line 3: {reason}")
  })
}

test "an aircraft can't come back as two flights" with scenarios {
  flights = ["F1,jet,A1,06:00,,06:30,,", "F2,jet,A1,08:00,,08:30,F1,", "F3,jet,A2,10:00,,10:30,F1,"]
  with_day(jets_and_props(flights), () => {
    reason = "previous names F1, but so does an earlier row"
    expect run_command("run day") == refusal("day/flights.csv, line 4: {reason}")
  })
}

test "a mistake in a slot is refused, with its line and its column" with scenarios {
  (slot, reason) = each(
    ("00:10", "slot can't be before due_out (write 01:00 next day as 25:00)"),
    ("23:49", "slot can't be before due_out (write 01:00 next day as 25:00)"),
    ("soon", "slot must be a time, such as 06:30"),
  )
  with_day(jets_and_props(["F1,jet,A1,23:15,,23:50,{slot}"]), () => {
    expect run_command("run day") == refusal("day/flights.csv, line 2: {reason}")
  })
}
