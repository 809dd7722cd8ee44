import ./tables { Table }
import ./wedding { Feud }
import ./sketch { Drawn, cancel, id_of, rows_of, sketch, table_named, with_feud, with_top_table }

// What the tables would look like after each suggestion for the weightiest concern.
fn outcomes(wedding: Wedding) -> List<Text> {
  concern = copy concerns.outstanding(wedding)[0]
  for_concern(wedding, concern).map(it => rows_of(it.repair.after).join(" | "))
}

test "a new partner gets the next chair, and the neighbor shifts along" {
  wedding = sketch(["Ada1 Bo1 _ Cy1 Cal"], unseated: "Abe")
  expect outcomes(wedding) == ["Ada Abe Bo Cy Cal"]
}

test "at a full table, a new partner gets an extra chair, or someone moves" {
  wedding = sketch(["Bo1 Cy12 Ada1", "Di2 Dot _ _"], unseated: "Abe")
  expect outcomes(wedding)
    == ["Bo Abe Ada | Di Dot Cy _", "Bo Cy Ada Abe | Di Dot _ _", "Bo Cy _ | Di Dot Ada Abe"]
}

test "neither an extra chair nor making room pins anyone, or alters a table otherwise" {
  var wedding = sketch(["Bo1 Cy12 Ada1", "Di2 Dot _ _"], unseated: "Abe")
  for id in wedding.plan.tables.keys() {
    wedding.plan.change_table(id, Table { ..wedding.plan.tables[id], y: 120 })
  }

  expect outcomes(wedding)[..2] == ["Bo Abe Ada | Di Dot Cy _", "Bo Cy Ada Abe | Di Dot _ _"]
  for suggestion in for_concern(wedding, concerns.outstanding(wedding)[0]) {
    var repaired = copy wedding
    repaired.accept(suggestion.repair)
    expect repaired.plan.pinned.is_empty()
    expect repaired.plan.tables.values().map(it => "{it.name} {it.shape.name} {it.x} {it.y}")
      == ["Oak round 0 120", "Elm round 260 120"]
  }
}

test "nothing is suggested when pins leave no way" {
  expect outcomes(sketch(["Ada!1 Bo!1", "_ _"], unseated: "Abe")) == []
}

test "a feud is settled by moving a whole party out of earshot" {
  wedding = with_feud(sketch(["Ada! Abe Bo Bea", "_ _", "_ _"]), "Ada", "Bo")
  expect outcomes(wedding) == ["Ada Abe _ _ | _ _ | Bo Bea"]
}

test "two lonely guests trade places when the room is full" {
  wedding = sketch(["Ada1 Bo!2 Bea", "Cy2 Di!1 Dot"])
  expect outcomes(wedding) == ["Cy Bo Bea | Ada Di Dot"]
  suggestion = copy for_concern(wedding, concerns.outstanding(wedding)[0])[0]
  expect suggestion.settles == [concerns.outstanding(wedding)[1]] and suggestion.raises == []
}

test "a top table can still be shifted along, be given a housemate, and gain or lose a chair" {
  expect outcomes(with_top_table(sketch(["Ada Bo1 Abe Cy1"]), "Oak")) == ["Ada Abe Bo Cy"]
  expect outcomes(with_top_table(sketch(["Ada _", "Ali- _"]), "Oak")) == ["Ada Ali | _ _"]
  expect outcomes(with_top_table(sketch(["Ada", "_ _"], unseated: "Abe"), "Oak"))
    == ["Ada Abe | _ _"]

  var wedding = with_top_table(sketch(["Ada Abe Bo"]), "Oak")
  cancel(edit wedding, "Bo")
  expect outcomes(wedding) == ["Ada Abe"]
}

test "a feud with someone at a top table is settled by moving the other" {
  wedding = with_feud(sketch(["Ada Abe _ _", "Bo Bea", "_ _", "_ _"]), "Ada", "Bo")
  expect outcomes(with_top_table(wedding, "Oak"))
    == ["Ada Abe _ _ | _ _ | Bo Bea | _ _", "Ada Abe _ _ | _ _ | _ _ | Bo Bea"]
}

test "a child is brought back to their adults" {
  expect outcomes(sketch(["Ada! Abe _", "Ali- Bo Bea"])) == ["Ada Abe Ali | _ Bo Bea"]
}

test "a child is brought back even if there's no chair just beside their adult" {
  wedding = sketch(["Ada!1 Bo!1 _ Cy!1", "Ali- Di Dot"])
  expect outcomes(wedding) == ["Ada Bo Ali Cy | _ Di Dot"]
}

test "a stray whose household has a free chair is offered it under every flag, whoever is there" {
  neighbors = ["_", "Bo1", "Cy!1", "Eve!1"]
  row = "Ada!1 {List.filled_by(4, _ => neighbors[each(0..4)]).join(" ")}"
  wedding = sketch([row, "{each("Ali-", "Abe")} Di Dot"])
  if not row.contains("_") { return }

  elm = table_named(wedding, "Elm")
  flags = concerns.outstanding(wedding).filter(concern => match concern {
    :child_alone(_, table) | :lonely(_, table) => table == elm
    else => concern is :split(_)
  })

  expect flags.size == 2 and flags.all(concern => not for_concern(wedding, concern).is_empty())
}

test "a canceled guest's chair can be given away or taken away" {
  var wedding = sketch(["Ada1 Bo1 Cy1 Di1"], unseated: "Eve1")
  cancel(edit wedding, "Bo")
  empty_chair = copy concerns.outstanding(wedding)[1]
  offered = for_concern(wedding, empty_chair).map(it => rows_of(it.repair.after)[0])
  expect offered == ["Ada Eve Cy Di", "Ada Cy Di"]
}

test "moving a guest away from a canceled chair doesn't settle it" {
  var wedding = sketch(["Ada1 Bo1 Cy Cal", "Di1 Dot _"])
  cancel(edit wedding, "Bo")
  [lonely, empty_chair] = copy concerns.outstanding(wedding) else panic("there are two flags")
  suggestion = copy for_concern(wedding, lonely)[0]
  wedding.accept(suggestion.repair)
  expect rows_of(wedding.plan) == ["_ _ Cy Cal", "Di Dot Ada"]
  expect suggestion.settles == [] and concerns.outstanding(wedding) == [empty_chair]
}

// Few households and circles, so that they overlap. A guest with no household is an empty chair.
type Few = Int where 0 <= it <= 7
data Sitter { household: Few, circle: Few, is_child: Bool, is_pinned: Bool }

fn word_for(sitter: Sitter) -> Text {
  if sitter.household == 0 { return "_" }
  marks = (if sitter.is_child { "-" } else { "" })
    + (if sitter.is_pinned and sitter.circle < 3 { "!" } else { "" })
  "{Char(u8(64 + sitter.household))}{marks}{sitter.circle % 3}"
}

test "every suggestion keeps its promises" (
  sitters: [Sitter; 15],
  feuds: [(Few, Few); 2],
  canceled: Few,
) {
  set_time_limit(120s)
  words = sitters.chunks(4).list().map(chunk => chunk.map(word_for).join(" "))
  var wedding = sketch([words[0], words[1], words[2], "_ _ _"], unseated: words[3].replace("_", ""))
  ids = wedding.plan.guests.keys()
  for (one, other) in feuds {
    if one < other < ids.size {
      wedding.keep_apart(Feud { one: ids[one], other: ids[other] })
    }
  }

  if ids.get(canceled) is some(id) {
    wedding.change_guest(id, guests.Guest { ..wedding.plan.guests[id], reply: :declined })
  }

  expect_promises_kept(wedding)
}

test "so it does with babies, top tables and several cancellations" (drawn: Drawn) {
  set_time_limit(120s)
  expect_promises_kept(drawn.wedding())
}

fn expect_promises_kept(wedding: Wedding) {
  (before, ids) = (wedding.plan, wedding.plan.guests.keys())
  for concern in concerns.outstanding(wedding) {
    for suggestion in for_concern(wedding, concern) {
      var repaired = copy wedding
      repaired.accept(suggestion.repair)
      after = repaired.plan
      expect not concerns.outstanding(repaired).has(concern)
      expect before.pinned.all(id => after.seats[id] == before.seats[id])
      for id, _ in before.seats {
        expect parties.company(before, id).all(other => after.table_of(other) == after.table_of(id))
      }

      for id, seat in before.seats {
        expect before.tables[seat.table].shape != :top or after.table_of(id) == seat.table
      }

      // Whatever new trouble it brings is owned up to, and is never of the gravest kinds.
      expect suggestion.raises
        == concerns.find(repaired).filter(it => not concerns.find(wedding).has(it))
      expect suggestion.raises.all(it => it is :lonely(_, _) | :scattered(_))

      // Empty chairs are settled by being sat on, or by there being fewer.
      for settled in suggestion.settles + [concern] {
        :empty_chairs(table, _) = settled else continue
        (was, now) = (parties.row(before, table), parties.row(after, table))
        expect now.count(chair => chair is none) < was.count(chair => chair is none)
          or wedding.vacancies.any(it => it.seat.table == table and now[it.seat.chair] is not none)
      }

      // It's small, since no more than two households change tables.
      movers = ids.filter(id => after.table_of(id) != before.table_of(id))
      expect parties.by_household(after, movers).size <= 2
    }
  }
}
