// The made-up teams of the sample event, and what happened on its first day. V3 can't authorize,
// and C4 wouldn't let go of a plug until its team logged a fix.
import ../share/sheets { clean_pass, ended_at, Sheet }
import ../share/sides { Side }
import ./history { Act }
import ./state { Caption, FixNotes, Name, Nameplate }

pub data Entrant { side: Side, name: Name, engineer: Text, fleet: List<Nameplate> }

fn entrant(side: Side, name: Name, engineer: Str, fleet: List<Nameplate>) -> Entrant {
  Entrant { side, name, engineer, fleet }
}

fn plate(name: Name, rating: Caption, bay: Caption = "") -> Nameplate {
  Nameplate { name, rating, bay }
}

pub const referee = "Ruth Adeyemi"

pub const entrants: List<Entrant> = [
  entrant(:vehicle, "Northwind Motors", "Ines Okafor", [
    plate("Halcyon GT", "800 V, 270 kW"), plate("Halcyon Van", "400 V, 150 kW"),
  ]),
  entrant(:vehicle, "Aldermoor Auto", "Tomas Reyes", [plate("Kestrel", "400 V, 175 kW")]),
  entrant(:vehicle, "Tamarack Coach", "Mei Lindqvist", [plate("Citybus 12", "750 V, 300 kW")]),
  entrant(:vehicle, "Wrenfield Cars", "Priya Nair", [plate("Pico", "400 V, 80 kW")]),
  entrant(:vehicle, "Stavemill Trucks", "Jonas Weber", [plate("Hauler 40", "800 V, 400 kW")]),
  entrant(:vehicle, "Okapi Electric", "Amara Diallo", [
    plate("Sprint", "900 V, 320 kW"), plate("Trail", "800 V, 220 kW"),
  ]),
  entrant(:charger, "Cobalt Quay", "Lena Hoffmann", [
    plate("Tower 400", "400 kW", "Bay 1"), plate("Tower 150", "150 kW", "Bay 2"),
  ]),
  entrant(:charger, "Ferrule Energy", "Diego Santos", [plate("Arc 350", "350 kW", "Bay 3")]),
  entrant(:charger, "Gridstone", "Hana Sato", [plate("Depot One", "240 kW", "Bay 4")]),
  entrant(:charger, "Marlin Charge", "Owen Clarke", [plate("Curbside", "60 kW", "Bay 5")]),
  entrant(:charger, "Juniper Volt", "Farah Haddad", [plate("Canopy", "300 kW", "Bay 6")]),
]

// What was signed for one pairing in one round. A side of none is the referee.
pub type Story = List<(Side?, Act)>

fn agreed(sheet: Sheet) -> Story { [(:vehicle, :submitted(sheet)), (:charger, :confirmed(0))] }

fn stuck(notes: sheets.Notes) -> Story { agreed(Sheet { ..clean_pass, released: :failed, notes }) }

const passed = agreed(clean_pass)

const unanswered: Story = [
  (:charger, :submitted(Sheet { ..clean_pass, notes: "Held 148 kW for ten minutes." })),
]

// The sample's one fix is logged as this request is signed.
pub const fix_request = Act.asked_for_retest("Build 2: {fix_name}")
pub const fix_name: Name = "Discharge board B"

pub const fix_notes: FixNotes =
  "Fitted a new discharge resistor. The old one left V4, V5 and V7 locked in."

const lock_mended: Story = [(:charger, fix_request)]

const retested: Story = [
  (:charger, :asked_for_retest("Firmware 2.4.1 widens the precharge window.")),
  (:vehicle, :submitted(Sheet { ..clean_pass, notes: "Reached 296 kW." })),
  (:charger, :confirmed(3)),
]

const ruled: Story = [
  (:vehicle, :submitted(clean_pass)),
  (:charger, :disputed(Sheet { ..clean_pass, stopped: :failed, notes: "It opened under load." })),
  (none, :ruled(Sheet { ..clean_pass, stopped: :failed, notes: "The bay's meter shows 38 A." })),
]

const disputed: Story = [
  (:vehicle, :submitted(ended_at(:powered, "Output fell to zero after 40 seconds."))),
  (:charger, :disputed(Sheet { ..clean_pass, notes: "Our log shows the vehicle asking to stop." })),
]

// The last round is still being run.
pub const rounds: List<List<(Text, Text, Story)>> = [
  [
    ("V1", "C1", passed),
    ("V2", "C2", passed),
    ("V3", "C3", agreed(ended_at(:authorized, "The contract certificate was rejected."))),
    ("V4", "C4", stuck("The cable stayed at 90 V, so the lock held.")),
    ("V5", "C5", passed),
    ("V6", "C6", agreed(ended_at(:powered, "Precharge timed out at 780 V."))),
  ],
  [
    ("V7", "C1", passed),
    ("V3", "C2", agreed(ended_at(:authorized, "TLS handshake ended with an unknown CA."))),
    ("V8", "C3", passed),
    ("V5", "C4", stuck("We needed the manual release.")),
    ("V4", "C5", passed),
    ("V1", "C6", passed),
  ],
  [
    ("V3", "C1", agreed(ended_at(:authorized, "The certificate chain is incomplete."))),
    ("V1", "C2", passed),
    ("V2", "C3", ruled),
    ("V7", "C4", stuck("Locked for two minutes after the stop.") + lock_mended),
    ("V8", "C5", passed),
    ("V6", "C6", retested),
  ],
  [
    ("V4", "C1", passed),
    ("V5", "C2", passed),
    ("V1", "C3", passed),
    ("V6", "C5", agreed(ended_at(:powered, "The insulation monitor tripped twice."))),
    ("V7", "C6", passed),
  ],
  [
    ("V2", "C1", unanswered),
    ("V8", "C2", disputed),
    ("V6", "C3", passed),
    ("V1", "C5", []),
    ("V5", "C6", []),
  ],
]
