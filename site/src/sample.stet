// The desk that a first visit shows. Its breaks are where habit would put them.
import ./agent { Agent, Name }
import ./clock { Span, Time, at, slots_per_day }
import ./desk { Desk }
import ./erlang { Calls }
import ./line { Line }
import ./shift { Break, Shift }

const ledger = 1
const payroll = 2
const backup = 3

const opening_hours = Span { from: at(8), to: at(18) }
const shift_length = 32

// The calls in each quarter hour that the lines are open.
const ledger_calls: List<Calls> = [
  3, 4, 4, 5, 5, 6, 7, 8, 9, 10, 10, 11, 11, 10, 10, 9, 9, 7, 8, 7, 7, 7, 8, 8, 8, 10, 9, 10, 9, 8,
  9, 7, 6, 6, 5, 5, 4, 4, 3, 4,
]

const payroll_calls: List<Calls> = [
  1, 2, 2, 3, 3, 3, 3, 5, 4, 5, 6, 5, 6, 5, 5, 5, 4, 4, 4, 4, 3, 4, 4, 4, 5, 5, 4, 5, 5, 5, 4, 4, 3,
  3, 3, 2, 2, 2, 2, 2,
]

const backup_calls: List<Calls> = [
  1, 1, 1, 1, 2, 2, 2, 2, 3, 2, 4, 3, 3, 3, 3, 2, 3, 2, 2, 2, 2, 3, 2, 2, 3, 2, 3, 3, 3, 2, 3, 2, 2,
  1, 2, 1, 1, 1, 2, 1,
]

table Member | full_name: Name | home: Int | also_knows: Int? | from: Time | lunch: Time
    | training: Time? {
  amara | "Amara Okafor" | ledger  | none    | at(8)             | at(12)             | none
  ben   | "Ben Carter"   | ledger  | none    | at(8)             | at(12)             | at(15)
  chloe | "Chloe Martin" | ledger  | payroll | at(8)             | at(11, minute: 30) | none
  dev   | "Dev Patel"    | ledger  | backup  | at(8)             | at(12)             | none
  elena | "Elena Rossi"  | ledger  | none    | at(9)             | at(12)             | at(14)
  farid | "Farid Haddad" | ledger  | none    | at(9, minute: 30) | at(12, minute: 30) | none
  grace | "Grace Liu"    | ledger  | payroll | at(10)            | at(13, minute: 30) | none
  hugo  | "Hugo Silva"   | ledger  | none    | at(10)            | at(14)             | none
  ines  | "Ines Moreau"  | ledger  | backup  | at(10)            | at(14)             | none
  jonas | "Jonas Weber"  | payroll | none    | at(8)             | at(12)             | none
  keiko | "Keiko Sato"   | payroll | ledger  | at(8)             | at(12)             | none
  liam  | "Liam Byrne"   | payroll | none    | at(8)             | at(12, minute: 30) | at(10, minute: 30)
  maya  | "Maya Cohen"   | payroll | backup  | at(9, minute: 30) | at(13)             | none
  nico  | "Nico Alvarez" | payroll | none    | at(10)            | at(13, minute: 30) | none
  olga  | "Olga Novak"   | payroll | none    | at(10)            | at(14)             | none
  priya | "Priya Nair"   | backup  | ledger  | at(8)             | at(11, minute: 30) | none
  quinn | "Quinn Foster" | backup  | none    | at(8)             | at(12, minute: 30) | none
  rosa  | "Rosa Mendez"  | backup  | none    | at(9)             | at(13)             | at(16)
  sam   | "Sam Adeyemi"  | backup  | none    | at(10)            | at(14)             | none
  tove  | "Tove Berg"    | backup  | payroll | at(10)            | at(14)             | none
}

pub fn sample_desk() -> Desk {
  var desk = Desk()
  desk.put_line(product(ledger, "Ledger", ledger_calls, call_seconds: 330, target_seconds: 60))
  desk.put_line(product(payroll, "Payroll", payroll_calls, call_seconds: 420, target_seconds: 90))
  desk.put_line(product(backup, "Backup", backup_calls, call_seconds: 480, target_seconds: 120))
  for member in Member.all { desk.put_agent(member.as_agent()) }
  desk
}

fn product(id: Int, name: Name, calls: [Calls], call_seconds: Int, target_seconds: Int) -> Line {
  forecast: List<Calls> = List.filled_by(slots_per_day, slot => {
    if opening_hours.has(slot) { calls[slot - opening_hours.from] } else { 0 }
  })

  Line { id, name, call_seconds, target_seconds, calls: forecast }
}

fn Member.as_agent(self) -> Agent {
  var breaks: List<Break> = [
    Break { kind: :coffee, length: 1, start: @from + 8 },
    Break { kind: :lunch, length: 3, start: @lunch },
    Break { kind: :coffee, length: 1, start: @from + 25 },
  ]
  if @training is not none {
    breaks.push(Break { kind: :training, length: 4, start: @training })
  }

  shift = Shift.keeping_what_fits(Span { from: @from, to: @from + shift_length }, breaks)
  also_knows: List<Int> = if @also_knows is some(other) { [other] } else { [] }
  Agent { id: Int(self) + 1, name: @full_name, home: @home, shift, also_knows }
}
