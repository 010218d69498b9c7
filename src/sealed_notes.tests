import time
import ./rows { Conflict, OutsideKnowledge, OutsideRecord, Reading }

fn is_withheld(db: State, key: NoteKey, note: Note) -> Bool {
  var with_note = copy db
  with_note.notes.put(key, seal(key.0, note))
  unsealed(with_note, key.0, :all)[0].1 is :withheld(_)
}

test "a note is withheld from the very moment that its author knew, or if its edit has no date" {
  var db = State {}
  opened = Moment.epoch() + 1h
  db.conflicts.insert(each((1, 2), (2, 1)), Conflict {
    reason: "A suit",
    officer_id: "olga",
    at: opened,
  })

  is_opening = each(false, true)
  if is_opening {
    db.readings.insert(("ann", 2), Reading { at: opened })
  } else {
    earliest = OutsideRecord {
      day: time.date(opened),
      starts_at: opened,
      reason: "An email",
      officer_id: "olga",
      at: opened + 48h,
    }

    db.outside.insert(("ann", 2), OutsideKnowledge { earliest })
  }

  earlier = Note { text: "Settle", at: opened - 1ms }
  saved = [
    earlier,
    Note { ..earlier, saved_at: earlier.at },
    Note { ..earlier, is_edited: true, saved_at: earlier.at },
    Note { ..earlier, is_edited: true, saved_at: opened },
    Note { ..earlier, is_edited: true },
    Note { ..earlier, at: opened },
  ]
  expect saved.map(it => is_withheld(db, (1, "n", "ann"), it))
    == [false, false, false, true, true, true]
  expect saved.all(it => not is_withheld(db, (1, "n", "bo"), it))
  expect saved.all(it => not is_withheld(db, (3, "n", "ann"), it))

  // An older release could date an edit before its note, if the clock had been set back.
  set_back = Note { text: "Settle", at: opened, is_edited: true, saved_at: earlier.at }
  expect is_withheld(db, (1, "n", "ann"), set_back) == not is_opening
}
