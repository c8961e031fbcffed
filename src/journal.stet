// The record of movements. They may be entered late and in any order, since each says when it
// happened. No balance is checked here: a draw that the books can't explain still happened, and
// refusing it would lose a path.
part journal/columns, journal/correcting, journal/locks, journal/operator_checks
part journal/posting, journal/reading, journal/recording, journal/upstream

import error
import format { Flat }
import json { Json }
import sql { Row }
import server/db { Page, Tx }
import server/http { Attempt, Created }
import server/marks
import server/repeats
import server/row
import server/verbs { Verbs }
import ./access { Manager, Operator }
import ./movement { Cleanout, Draw, History, Movement, Pour, Rework, Stamp, Transfer }
import ./registers { Paging }
import ./terms { Code, Grams, Reason }
import ./tracing
import ./voiding { Void, Voiding }

pub fn add_routes(edit router: http.Router<Text>) {
  // At worst, the check on an operator's void or late cleanout reads as much as a report does.
  router.with(http.Options { cpu: 5s, memory: 2 << 30 }, group => {
    group.writes(post_movements, answer_new_movement)
    group.change("POST /movements/:id/void", void_movement)
  })

  router.read("GET /movements", list_movements)
  router.change("POST /movements/:id/replace", replace_movement)
}
