// Puts one journal through every short run of events, whether or not it could have happened.

import ./catalog { Availability }
import ./deal { adjust }
import ./request { Change, Name, StartingStatus }
import ./samples { event, nature_deal }

const changes: List<Change> = [
  :withdrawn,
  :moved_to("Ebb"),
  :moved_to("Flow"),
  :arrived,
  :transferred_in,
  :free,
  :free_back_to(2020),
  :renamed_to("Reefs"),
  :repriced_to(100),
  :merged_into("algae"),
]

table shown_after(change: Change, before: Availability) -> Availability {
  :withdrawn                  | _ => :withdrawn
  :moved_to(_)                | _ => :elsewhere
  :arrived or :transferred_in | _ => :on_offer
  :free or :free_back_to(_)   | _ => :free
  :renamed_to(_)              | _ => before
  :repriced_to(_)             | _ => before
  :merged_into(_)             | _ => :merged
}

test "an event is rejected just if it can't have happened, and otherwise the journal shows it" {
  var request = nature_deal()
  request.titles[2].status = each(StartingStatus.all)
  for from in ["2025-03", "2026-01", "2026-01"] {
    before = adjust(request).holdings[2]
    change = each(changes)
    request.events.push(event(from, "coral", change))
    if change is :repriced_to(_) and not from.ends_with("-01") {
      expect adjust(request) fails :repriced_mid_year(_)
      return
    }

    if request.events.count(past => past.change is :repriced_to(_)) == 2 {
      expect adjust(request) fails :repriced_twice("coral", 2026)
      return
    }

    // A new price comes before a merger of its own January.
    is_in_time = change is :repriced_to(_) and request.events[0].change is not :merged_into(_)
    if before.availability is :merged and not is_in_time {
      expect adjust(request) fails :already_merged("coral", _)
      return
    }

    if change is :arrived | :transferred_in and before.availability is :on_offer | :free {
      expect adjust(request) fails :already_with_publisher(_)
      return
    }

    after = adjust(request).holdings[2]
    expect after.availability == shown_after(change, before.availability)
    stays = before.is_in_package and change is :renamed_to(_) | :repriced_to(_)
    expect after.is_in_package == (change is :transferred_in or stays)
    if change is :moved_to(publisher) { expect after.moved_to == publisher }

    is_renamed = request.events.any(past => past.change is :renamed_to(_))
    names: List<Name> = if is_renamed { ["Coral", "Reefs"] } else { ["Coral"] }
    expect after.former_names + [after.name] == names
  }
}
