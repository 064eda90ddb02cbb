// What someone is told once their report is saved, and their chance to undo it.
import time { TimeOfDay }
import widgets/toasts
import ../../share/nights
import ../../share/verdicts { Sighting }
import ../../src/reports { Receipt }
import ../../src/spans { Stretch }
import ../../src/stretches { StretchReceipt }

pub fn for_report(receipt: Receipt, sighting: Sighting) {
  var text = "{opening(receipt.lot_name, sighting)} in the {nights.hour_label(receipt.hour)} hour."
  if receipt.replaced_another { text.add(" This replaces your earlier report.") }
  if receipt.verdict.sighting != sighting {
    text.add(match receipt.verdict.source {
      :attendant => " An attendant said otherwise, and that's what counts for now."
      :driver => " Other drivers said otherwise, and that's what counts for now."
    })
  }

  show(text, :report(receipt.id), receipt.replaced_another)
}

pub fn for_stretch(receipt: StretchReceipt, sighting: Sighting, stretch: Stretch) {
  (start, until) = (time_label(stretch.start.time), time_label(stretch.until))
  var text = "{opening(receipt.lot_name, sighting)} from {start} until {until}."
  if receipt.replaced > 0 {
    text.add(" This replaces {receipt.replaced} of your earlier reports.")
  }

  if receipt.kept > 0 {
    text.add(" Your later report stands for {receipt.kept} of those hours.")
  }

  if receipt.disputed > 0 {
    text.add(
      " Others said otherwise for {receipt.disputed} of those hours, and that's what counts for now."
    )
  }

  show(text, :stretch(receipt.ids), receipt.replaced > 0)
}

// Withdrawing a replacement wouldn't bring back the first report, so it can't be called Undo.
fn show(text: Str, saved: Saved, has_replaced: Bool) {
  if has_replaced { return toasts.show(text, kind: :success, duration: 10s) }
  @offers.push(Offer { saved, text })
}

fn opening(lot_name: Str, sighting: Sighting) -> Text {
  "Thanks. {lot_name} {if sighting is :space { "had space" } else { "was full" }}"
}

// An `Hour` counts from noon.
fn time_label(clock: TimeOfDay) -> Text { nights.clock_label((clock.hour + 12) % 24, clock.minute) }

// ## Undo

type Saved = report(id: Text) | stretch(ids: List<Text>)

// Thanks that are showing, with an Undo.
data Offer { key saved: Saved, text: Text }

var offers: List<Offer> = []

// The layout draws this once, so that an offer outlasts the screen that it came from.
pub view UndoOffers() {
  for offer in @offers { <UndoOffer offer={offer}/> }
}

// This waits in a task. While an action waits with a save to follow, the page takes that save to be
// on its way, and warns anyone who leaves.
view UndoOffer(offer: Offer) {
  task wait_for_undo {
    if await toasts.show_with_button(offer.text, "Undo", kind: :success) { undo(offer.saved) }
    @offers.retain(other => other.saved != offer.saved)
  }
}

action undo(saved: Saved) {
  overlap if running

  match saved {
    :report(id) => await Server.reports.withdraw(id)
    :stretch(ids) => await Server.stretches.undo(ids)
  }
}
