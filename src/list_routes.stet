// The routes that give editors their ranked lists.
part list_promises

import error
import json { Json }
import time { Date }
import server/http { Request, Response }
import server/verbs { Verbs }
import ./access { Editor }
import ./cross_references
import ./missing_words
import ./period { Period }
import ./state { State, database }
import ./survey { Survey }
import ./unconfirmed

pub fn add_routes(edit router: http.Router<Text>) {
  // A list reads every visit that had a failed search in its period.
  router.with(http.Options { time_limit: 120s, memory: 2 << 30 }, lists => {
    lists.read("GET /cross-references", list_cross_references)
    lists.read("GET /missing-words", list_missing_words)
    lists.read("GET /unconfirmed-spellings", list_unconfirmed)
  })
}

const usual_days = 90

type PageSize = Int where 1 <= it <= 500
data Wanted is http.Query { from: Date?, to: Date?, offset: Size = 0, limit: PageSize = 50 }

fn Wanted.period(self, now: Moment) -> Period {
  to = @to else time.date(now)
  from = error.check_field("to", @from else to.plus_days(1 - usual_days), "is too early")
  if to < from {
    fail error.with_field(error.bad_request("can't be after `to`"), "from")
  }

  Period { from, to }
}

data Page<Row> { from: Date, to: Date, total: Int, items: List<Row> }
Page<Row: Json> is Json

fn Wanted.page<Row: Copy + Owned>(
  self,
  request: Request,
  rank: pure fn(Survey) -> List<Row>,
) -> Page<Row> {
  period = @period(Clock.now())
  database.read(request, state => @part_of(rank(Survey(state, period)), period))
}

fn Wanted.part_of<Row: Copy + Owned>(self, rows: [Row], period: Period) -> Page<Row> {
  // The total counts every row, and pages that follow one another neither skip nor repeat one.
  claim result.total == rows.size
  claim identical(result.items, rows[min(@offset, rows.size)..min(@offset + @limit, rows.size)])

  items = rows[min(@offset, rows.size)..].first_items(@limit)
  Page { from: period.from, to: period.to, total: rows.size, items }
}

fn list_cross_references(
  _: Editor,
  request: Request,
  wanted: Wanted,
) -> Page<cross_references.CrossReference> {
  wanted.page(request, cross_references.ranked)
}

fn list_missing_words(
  _: Editor,
  request: Request,
  wanted: Wanted,
) -> Page<missing_words.MissingWord> {
  wanted.page(request, missing_words.ranked)
}

fn list_unconfirmed(_: Editor, request: Request, wanted: Wanted) -> Page<unconfirmed.Unconfirmed> {
  wanted.page(request, unconfirmed.ranked)
}
