// The store's time zone, which says when its days begin.
import calls
import text_search
import tzdata
import server/backend { Tx, User }
import ./access
import ./settling
import ./state { State }

export query current(user: User, db: State) -> Text {
  access.viewer(user).check_supervises()
  db.time_zone
}

export query matching(user: User, typed: Text) -> List<Text> {
  access.viewer(user).check_supervises()
  var found = tzdata.names().filter(name => text_search.contains(name, typed.replace(" ", "_")))
  found.truncate(50)
  found
}

export mutation change(edit db: State, edit tx: Tx, name: Text) {
  access.author(tx).check_supervises()
  if tzdata.load(name) is none {
    fail calls.invalid("There's no such time zone.", field: "name")
  }

  // The date may go back, which mustn't revive a request that ended on today's anniversaries.
  settling.settle_everyone(edit db, access.author(tx), db.today(tx.now))
  db.time_zone = name
  settling.settle_everyone(edit db, access.author(tx), db.today(tx.now))
}
