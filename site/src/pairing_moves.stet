// The buttons under a pairing, and the forms that they open. The server says which to offer.
import calls
import widgets/toasts
import ../../share/builds { Catalog }
import ../../share/sheets { Sheet }
import ../../src/pairings { Act, Details, Move }
import ./sheet_form { ReasonForm, SheetForm }

pub view Moves(details: Details, catalog: Catalog) {
  live decision = calls.deciding_on(details.place)
  live ours = details.offered.first_where(it => it.signature.side == details.own_side)
  live theirs = details.offered.first_where(it => it.signature.side != details.own_side)
  var writing: Move? = none
  live is_dispute = @writing == :dispute

  fn sign(act: Act) {
    await Server.pairings.sign(@decision.seen, act)
    @writing = none
    toasts.show("Signed and added to the history.", kind: :success)
  }

  fn choose(move: Move) {
    match move {
      :confirm => await sign(:confirmed(@theirs?.signature.position else return))
      :withdraw => await sign(:withdrew)
      :call_referee => await sign(:called_referee)
      :cancel_retest => await sign(:canceled_retest)
      else => @writing = move
    }
  }

  // A form stays open whatever happens meanwhile, so that what's been entered isn't lost. A result
  // and a dispute share one, since the other side's next move can turn either into the other.
  match @writing {
    some(:submit | :dispute) => <SheetForm
      title={if @is_dispute { "Your version" } else { "Your result" }}
      hint={
        if @is_dispute {
          "What did you see differently?"
        } else {
          "What happened? A failure needs a note."
        }
      }
      submit={if @is_dispute { "Sign and dispute" } else { "Sign and submit" }}
      start={
        if @is_dispute { @theirs.map(it => Sheet { ..it.sheet, notes: "" }) } else { @ours?.sheet }
      }
      start_builds={(if @is_dispute { @theirs } else { @ours })?.sheet.builds}
      catalog={catalog}
      on.sign={await sign(if @is_dispute { :disputed(value) } else { :submitted(value) })}
      on.cancel={@writing = none}
    >
      if not @is_dispute and details.moves.has(:dispute) {
        <Overtaken offer="Make this our dispute" on.accept={@writing = :dispute}>
          "The other side has submitted the result above. If you agree with it, cancel this and confirm theirs."
        </Overtaken>
      } else if @is_dispute and details.moves.has(:submit) {
        <Overtaken offer="Make this our result" on.accept={@writing = :submit}>
          if @ours is none {
            "The version that you were disputing no longer stands."
          } else {
            "Your team has signed the version above, which this would replace."
          }
        </Overtaken>
      }
    </SheetForm>
    some(:rule) => <SheetForm
      title="Your ruling"
      hint="What is the ruling based on?"
      submit="Sign the ruling"
      start={none}
      start_builds={details.offered.first()?.sheet.builds}
      catalog={catalog}
      on.sign={await sign(:ruled(value))}
      on.cancel={@writing = none}
    />
    some(:ask_for_retest) => <ReasonForm
      question="What has been fixed or changed?"
      submit="Request the retest"
      on.sign={await sign(:asked_for_retest(value))}
      on.cancel={@writing = none}
    />
    some(:void) => <ReasonForm
      question="Why is this test void?"
      submit="Void it"
      on.sign={await sign(:voided(value))}
      on.cancel={@writing = none}
    />
    _ if details.moves.is_empty() => {}
    else => <div class="row moves">
      for move in button_order.filter(it => details.moves.has(it)) {
        is_main = move is :confirm | :rule or (move is :submit and @ours is none)
        <button class.primary={is_main} on.click={await choose(move)}>
          {button_label(move, has_signed: @ours is not none)}
        </button>
      }
    </div>
  }
}

// Says why a form can't be signed as it is, and offers to keep its contents for another move.
view Overtaken(offer: Str, on.accept, children: view()) {
  <div class="alert warning overtaken" role="status">
    <p>children()</p>
    <button type="button" on.click={on.accept()}>{offer}</button>
  </div>
}

const button_order: List<Move> = [
  :confirm, :dispute, :submit, :ask_for_retest, :call_referee, :withdraw, :cancel_retest, :rule,
  :void,
]

table button_label(move: Move, has_signed: Bool) -> Str {
  :submit         | false => "Record the result"
  :submit         | true  => "Correct our version"
  :confirm        | false => "Confirm and sign"
  :confirm        | true  => "Accept their version"
  :dispute        | _     => "Dispute"
  :withdraw       | _     => "Withdraw our version"
  :call_referee   | _     => "Call a referee"
  :ask_for_retest | _     => "Ask for a retest"
  :cancel_retest  | _     => "Cancel the retest"
  :rule           | _     => "Give a ruling"
  :void           | _     => "Void the test"
}
