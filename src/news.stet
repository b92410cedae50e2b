// What the coordinator can tell us during the day, and what we reply.
import json { Json }
import printf
import ./day { Day }
import ./storm { Days }

pub type News =
  | food(id: Text, days: Days?)  // With no days, it withdraws the client's hand answer.
  | boxes(total: Size)
  | room(van_number: Int, boxes: Size)  // Vans are numbered from 1, as their lists are.

pub type Reply = accepted(line: Text) | refused(reason: Text)

pub Reply is Json

pub fn tell(edit today: Day, news: News) -> Reply {
  claim if result is :refused(_) { identical(today, old today) }

  // It's only refused if it's about nobody whom we know, or comes too late.
  claim if result is :refused(_) {
    match news {
      :food(id, _) => (every client in today.clients { client.id != id })
        or any at, client in today.clients {
          client.id == id and today.ledger.standings[at] is :delivery(_, _)
        }
      :boxes(total) => total < today.ledger.standings.count(each => each is :delivery(_, _))
      :room(van_number, _) =>
        van_number <= today.ledger.vans_loaded or van_number > today.storm.vans.size
    }
  }

  // News that's accepted is in the ledger, which is what the vans are loaded from.
  claim if result is :accepted(_) {
    match news {
      :food(id, days) => any at, client in today.clients {
        client.id == id and today.ledger.hand_answers.get(at)?.days_of_food == days
      }
      :boxes(total) => today.ledger.stock == total
      :room(van_number, boxes) => today.ledger.rooms.get(van_number - 1) == boxes
    }
  }

  match news {
    :food(id, days) => tell_food(edit today, id, days)
    :boxes(total) => tell_boxes(edit today, total)
    :room(van_number, boxes) => tell_room(edit today, van_number, boxes)
  }
}

fn tell_food(edit today: Day, id: Str, days: Days?) -> Reply {
  client = today.clients.find_where(each => each.id == id)
    else return :refused("there is no client {printf.replace_control_chars(id)}")
  name = printf.replace_control_chars(today.clients[client].name)
  if not today.set_hand_answer(client, days) { return :refused("{name} already has a box") }

  :accepted(match today.ledger.standings[client] {
    :unheard => "{name}: unknown"
    :confirmed(_, _) => "{name}: confirmed"
    :short(short) | :delivery(short, _) => "{name}: {short.with_noun("day")} short"
  })
}

fn tell_boxes(edit today: Day, total: Size) -> Reply {
  if not today.set_stock(total) {
    promised = today.ledger.boxes_promised()
    return :refused("we have already promised {promised.with_noun("box", "boxes")}")
  }

  :accepted("{total.with_noun("box", "boxes")}, {today.ledger.boxes_left().with_commas()} left")
}

fn tell_room(edit today: Day, van_number: Int, boxes: Size) -> Reply {
  if not (1 <= van_number <= today.storm.vans.size) {
    return :refused("there is no van {van_number}")
  }

  van = van_number - 1
  leaves = storm.clock_text(today.storm.vans[van].departure())
  if not today.set_room(van, boxes) { return :refused("the {leaves} van already has its list") }
  :accepted("the {leaves} van has room for {boxes.with_noun("box", "boxes")}")
}
