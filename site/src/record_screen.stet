// A team's record, laid out for paper.
import icons { Icon }
import ../../src/event
import ../../src/machines { ListedMachine }
import ../../src/pairings { Pairing }
import ../../src/records { MachineRecord }
import ./layout { Shell }
import ./sheet_view { History, Marks, Signature }
import ./status_view { ProgressBadges }

view RecordScreen(id: Text) at "/teams/{id}/record" in Shell {
  live record = await Server.records.of_team(id)
  live about = await Server.event.about()
  live billing = @about.billing

  <title>"Test record for {@record.team}"</title>
  <div class="stack reading record">
    <header class="row masthead">
      <hgroup>
        <h1>"Test record for {@record.team}"</h1>
        <p>{status_view.dotted([@billing.name, @billing.venue, @billing.dates])}</p>
      </hgroup>
      <button class="primary end" on.click={Window.print()}>
        <Icon name={icons.printer}/>"Print"
      </button>
    </header>
    <p>
      <b>
        if @about.is_closed { "Final." } else { "Provisional: the event is still open." }
      </b>
      " This has your partners' failure details too, so keep it within your team."
    </p>
    if @record.machines.is_empty() { <p class="empty">"This team has no machines."</p> }
    for entry in @record.machines key entry.standing.machine.code {
      <MachineResults entry={entry}/>
    }
  </div>
}

view MachineResults(entry: MachineRecord) {
  live standing = entry.standing
  live machine = @standing.machine

  <hgroup class="record-machine">
    <h2>"{@machine.code} {@machine.plate.name}"</h2>
    <p>
      "Passed with {@standing.passed} of {@standing.tested.with_noun("partner", "partners")} tested. Rank {@standing.rank} among {@machine.side.name}s."
    </p>
  </hgroup>
  for pairing in entry.pairings key "{pairing.vehicle.code} {pairing.charger.code}" {
    <PartnerResult
      pairing={pairing}
      partner={if @machine.side is :vehicle { pairing.charger } else { pairing.vehicle }}
    />
  }
}

view PartnerResult(pairing: Pairing, partner: ListedMachine) {
  details = pairing.details else return

  <article class="stack">
    <div class="row">
      <h3>"With {partner.code} {partner.plate.name}, {partner.team}"</h3>
      <ProgressBadges
        progress={pairing.progress}
        is_outdated={pairing.progress.is_outdated(pairing.catalog.latest())}
      />
    </div>
    if details.settled is some(settled) {
      <Marks sheet={settled.sheet} catalog={pairing.catalog}/>
      <div class="signatures">
        for line in settled.signatures { <Signature line={line}/> }
      </div>
    } else {
      <p class="muted">"Nothing has been settled, so this doesn't score."</p>
    }

    // The history is left out when the signatures above are all that it has.
    if details.lines.size > (details.settled?.signatures.size else 0) {
      <History lines={details.lines} catalog={pairing.catalog}/>
    }
  </article>
}
