// Reports true stories late or out of order, to both the server and the model.
import keys { KeyChecks }
import random { Rng }
import server/scenarios
import ../../main { with_server }
import ../helpers { one_of }
import ./books { Books, end_of, months, tier_lists }
import ./model { Order, Part, Report, ordered }
import ./shop { Shop }
import ./story_makers { staggered_story, tangled_story, true_story }
import ./tellings { bear_out, tellings }

with scenarios
with Keys, KeyChecks = helpers.fake_keys()

// ## Reports in a random order

// Sends each story's reports in a random order, and then sends again those that were refused.
fn play_stories(seed: u64, tell: fn(Order, edit Rng) -> List<Report>) {
  var rng = random.new(seed)
  today = months[0].first_day().start_of_day()
  var shop = Shop()
  for n in 0..20 {
    items = List.filled(5, ordered("a", 100, today)) + List.filled(2, ordered("b", 100, today))
    order = Order { id: "{n}", publisher: none, sold_in: months[0], days: 1, items }
    shop.place(order)

    var story = tell(order, edit rng)
    rng.shuffle(edit story)
    shop.report_until_all_are_taken(n, story)

    // Whatever came back is then sent under a new id, and is taken only if it could be true as
    // well.
    for report in story.filter(each => each.kind.takes_from is :customer) {
      parts = report.parts.map(part => Part { ..part, new_line: "{part.new_line} again" })
      shop.report(n, Report { ..report, id: "{report.id} again", parts })
    }
  }
}

test "every true report is taken, in whatever order the reports arrive" {
  set_time_limit(5m)
  seed = each(0..6)
  with_server(() => play_stories(u64(seed), true_story))
}

test "every true report is taken, even if replacements share reports with other units" {
  set_time_limit(5m)
  seed = each(0..6)
  with_server(() => play_stories(u64(seed), tangled_story))
}

// ## Reports between closes

// These stories are over in a few days, but their reports arrive a few at a time, between closes.
// So one recovery often has several causes.
fn play_late_stories(seed: u64) {
  var rng = random.new(seed)
  var books = Books("ann")
  books.set_terms(months[0], tier_lists[0])

  today = end_of(months[0]) - 24h * 5
  var shop = Shop()
  var stories = List<List<Report>>()
  for n in 0..20 {
    items = List.filled(8, ordered("a", 100, today)) + List.filled(2, ordered("b", 100, today))
    days = one_of([1, 2, 3], edit rng)
    order = Order { id: "{n}", publisher: books.account.id, sold_in: months[0], days, items }
    shop.place(order)
    stories.push(tangled_story(order, edit rng))
  }

  for round, month in months {
    for order, story in stories {
      for step, report in story {
        if (step + 3) / 4 == round { shop.report(order, report) }
      }
    }

    books.close(shop.orders, month)
  }

  // The stories would show little if no cause ever came after another.
  for cause in ["replacement_pending", "exchanged_down"] { expect books.has_later_cause(cause) }
}

test "when reports arrive between closes, recoveries have the causes that a plain model gives" {
  set_time_limit(5m)
  seed = each(0..6)
  with_server(() => play_late_stories(u64(seed)))
}

// ## Shipments that are reported late

// Puts reports in the order that they arrive, with half of the shipments a few places late. After a
// plain shuffle, the refusals would put most shipments first again.
fn delayed(story: [Report], edit rng: Rng) -> List<Report> {
  var arrivals = List<(Int, Report)>()
  for place, report in story {
    is_held_up = report.kind is :shipments and rng.below(2) == 0
    arrivals.push((place + rng.below(3) + (if is_held_up { 3 } else { 0 }), report))
  }

  arrivals.sorted_by(each => each.0).map(each => each.1)
}

// In whatever order a story's reports arrive, there has to be a way for them all to be true in
// which nothing that we pay for is still waiting.
fn play_doubtful_stories(seed: u64) {
  var rng = random.new(seed)
  today = months[0].first_day().start_of_day()
  var shop = Shop()
  for n in 0..60 {
    items = List.filled(2 + rng.below(2), ordered("a", 100, today))
    days = one_of([3, 10, 12], edit rng)
    order = Order { id: "{n}", publisher: none, sold_in: months[0], days, items }
    shop.place(order)

    story = staggered_story(order, edit rng)
    shop.report_until_all_are_taken(n, delayed(story, edit rng))

    shown = shop.shown_units(order)
    now = story[story.size - 1].at
    expect tellings(order, story).any(telling => bear_out(telling, shown, now))
  }
}

test "nothing is payable while the reports show that it's waiting, in whatever order they arrive" {
  set_time_limit(5m)
  seed = each(0..6)
  with_server(() => play_doubtful_stories(u64(seed)))
}
