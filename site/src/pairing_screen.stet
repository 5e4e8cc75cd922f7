// One vehicle against one charger: what's waiting to be signed, what scores, and how it got there.
import icons { Icon }
import ../../share/builds { Catalog }
import ../../share/sides { Pair }
import ../../src/machines { ListedMachine }
import ../../src/pairings { Details, Settled }
import ./layout { Shell }
import ./machine_row
import ./pairing_moves { Moves }
import ./sheet_view { History, Marks, Signature, TestedBuilds }
import ./status_view { ProgressBadges }

view PairingScreen(vehicle: Text, charger: Text) at "/pairings/{vehicle}/{charger}" in Shell {
  live pairing = await Server.pairings.get(Pair { vehicle, charger })
  live catalog = @pairing.catalog

  <title>"{vehicle} with {charger}"</title>
  <div class="stack reading">
    <header class="row">
      <h1>"{vehicle} with {charger}"</h1>
      <ProgressBadges
        progress={@pairing.progress}
        is_outdated={@pairing.progress.is_outdated(@catalog.latest())}
      />
    </header>
    <div class="contestants">
      <Contestant machine={@pairing.vehicle}/>
      <Icon name={icons.cable}/>
      <Contestant machine={@pairing.charger}/>
    </div>
    if @pairing.details is some(details) {
      if not details.offered.is_empty() { <OpenTest details={details} catalog={@catalog}/> }
      <Moves details={details} catalog={@catalog}/>
      if details.settled is some(settled) {
        <Score
          settled={settled}
          catalog={@catalog}
          is_being_retested={@pairing.progress.is_unsettled or @pairing.progress.is_retest_due}
        />
      }
      <h2>"History"</h2>
      if details.lines.is_empty() {
        <p class="empty">"Nothing has been recorded for this pairing."</p>
      }
      <History lines={details.lines} catalog={@catalog}/>
    } else {
      if @pairing.progress.builds is some(builds) {
        <h2>"Builds tested"</h2>
        <TestedBuilds builds={builds} catalog={@catalog}/>
      }
      <p class="empty">
        <Icon name={icons.lock}/>"The details are only for these two teams and the officials."
      </p>
    }
  </div>
}

view Contestant(machine: ListedMachine) {
  <div class="named">
    <b><span class="code">{machine.code}</span>" {machine.plate.name}"</b>
    <small>{machine.team}</small>
    <small>{machine_row.caption(machine.plate)}</small>
  </div>
}

view OpenTest(details: Details, catalog: Catalog) {
  <p class="alert warning">{waiting_for(details)}</p>
  for version in details.offered key version.signature.position {
    other = details.offered.first_where(it => it.signature != version.signature)
    <article class="card stack version">
      <h2>"The {version.signature.side?.name else ""} team's version"</h2>
      <Marks sheet={version.sheet} catalog={catalog} differs_from={other?.sheet}/>
      <div class="signatures"><Signature line={version.signature}/></div>
    </article>
  }
}

fn waiting_for(details: Details) -> Text {
  [only] = details.offered
    else return "Disputed. This scores when one side accepts the other's version, or a referee rules."
  missing = only.signature.side?.other().name else ""
  if details.needs_referee {
    "A referee has been called. This scores when the {missing} team signs, or the referee rules."
  } else {
    "This doesn't score until the {missing} team has signed it too."
  }
}

view Score(settled: Settled, catalog: Catalog, is_being_retested: Bool) {
  <article class="card stack score" class.is-pass={settled.sheet.is_pass()}>
    <hgroup>
      <h2>{settled.sheet.summary()}</h2>
      <p>
        if settled.signatures.size == 1 { "Ruled by a referee." } else { "Signed by both sides." }
        if is_being_retested { " This stands until the retest is settled." }
      </p>
    </hgroup>
    <Marks sheet={settled.sheet} catalog={catalog}/>
    <div class="signatures">
      for line in settled.signatures { <Signature line={line}/> }
    </div>
  </article>
}
