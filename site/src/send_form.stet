// The dialog in which an organizer sends a vehicle to a bay, and the ways into it.
import calls
import widgets/toasts
import ../../src/bays { Offer }
import ../../src/machines { ListedMachine }
import ../../src/rounds { ListedRound }
import ./fixture_table
import ./forms { CancelOnly, FormButtons, OfferDialog }
import ./status_view { MachineName }

pub view SendButton(charger: Str, on.click) {
  <button class="small end" aria-label="Send a vehicle to {charger}" on.click={on.click()}>
    "Send a vehicle"
  </button>
}

// The chargers that have no pair in this round. `on.choose` is given one's code.
pub view EmptyBays(round: ListedRound, on.choose: Text) {
  live everything = Server.machines.list()
  live chargers = (@everything else []).filter(
    it => it.side is :charger and not round.bookings.any(row => row.pair.has(it.code))
  )

  if @chargers.is_empty() { return }
  <section class="empty-bays">
    <h2>"Bays with no pair"</h2>
    <ul class="list">
      for charger in @chargers {
        <li>
          <b class="whole">{fixture_table.bay_of(charger)}</b>
          <MachineName machine={charger} marks_unready={true}/>
          <SendButton charger={charger.code} on.click={on.choose(charger.code)}/>
        </li>
      }
    </ul>
  </section>
}

// It stays open, and on its own round, whatever happens to the bay. So a save that has been
// overtaken is refused with the reason.
pub view SendDialog(number: Int, charger: Text, on.close) {
  live latest = Server.bays.offer(number, charger)

  <OfferDialog
    title="Send a vehicle to {charger}"
    latest={@latest}
    refusal={@latest.failure?.message}
    on.close={on.close()}
  >
    view content(offer) { <SendForm offer={offer} on.close={on.close()}/> }
  </OfferDialog>
}

view SendForm(offer: Offer, on.close) {
  var picked = ""
  live bay = offer.bay
  live decision = calls.deciding_on(@bay)

  if offer.vehicles.is_empty() and @picked.is_empty() {
    <p>
      "No vehicle can be sent to {@bay.charger}. It would have to be ready, have no bay in this round, and be untried or due a retest here, with nothing being signed or settled since the round was published."
    </p>
    <CancelOnly on.cancel={on.close()}/>
    return
  }
  <form
    class="send-form"
    on.submit={
      await Server.bays.send(@decision.seen, @picked)
      on.close()
      toasts.show("The round is updated.", kind: :success)
    }
  >
    <p>
      if @bay.vehicle is some(vehicle) {
        "{vehicle} has this bay in round {@bay.round}, and will be taken out of the round."
      } else {
        "This bay has no pair in round {@bay.round}."
      }
    </p>
    <label>
      "Vehicle to send"
      <select required value={edit @picked}>
        <option value="">"Choose a vehicle"</option>
        for vehicle in offer.vehicles {
          <option value={vehicle.code}>{described(vehicle)}</option>
        }
        // A pick is never swapped for another.
        if not @picked.is_empty() and not offer.vehicles.any(it => it.code == @picked) {
          <option value={@picked}>"{@picked} (no longer available)"</option>
        }
      </select>
    </label>
    <FormButtons submit="Send" on.cancel={on.close()}/>
  </form>
}

fn described(vehicle: ListedMachine) -> Text {
  "{vehicle.code} {vehicle.plate.name} · {vehicle.team}"
}
