// Compares the program with the model, from its CSV files to its answers.
import random
import ./cover
import ./fixtures
import ./leave { Leave }
import ./model { Away, Choice, Desk, Shop, Wish }
import ./queue { Action }
import ./queue_files
import ./team_files

fn model_day(day: Int) -> Int { day - fixtures.day(model.date(0)) }

fn model_away(one: Leave) -> Away {
  Away { who: one.person, first: model_day(one.span.first), last: model_day(one.span.last) }
}

fn expect_agreement(shop: Shop, wishes: [Wish], steps: [(u8, Choice)]) {
  team = team_files.parse(shop.people_csv(), shop.roles_csv(), shop.holidays_csv())
  var requests = queue_files.parse(team, model.requests_csv(wishes), none, shop.cover_csv())
  var desk = Desk(shop, wishes)
  expect requests.entries.map(entry => model_away(entry.request.leave)) == desk.asked

  for (position, choice) in steps {
    chosen = position % desk.asked.size
    requests.decide(
      chosen,
      Action.from_name(choice.name) else panic("they're named alike"),
    ) catch _ {}
    desk.states[chosen] = desk.after(chosen, choice)
    away = desk.away()
    expect requests.booked().map(one => model_away(one)) == away

    for at, extra in shop.extras {
      one = requests.team.cover[at]
      expect cover.is_spare(requests, one) == desk.is_spare(extra)
      expect cover.hurt_by_cancelling(requests, [one]).map(hurt => Int(hurt.at))
        == desk.hurt_by([extra])
    }

    expect cover.split_spare(requests).going.map(one => (model_day(one.day), Int(one.person)))
      == desk.going().map(extra => (Int(extra.day), Int(extra.who)))

    several = position % (shop.extras.size + 1)
    expect cover.hurt_by_cancelling(requests, requests.team.cover[..several])
        .map(hurt => Int(hurt.at))
      == desk.hurt_by(shop.extras[..several])

    for at, found in requests.assess_all() {
      wish = desk.held(at) else desk.asked[at]
      expect found.is_safe() == shop.is_safe(away, wish)
      expect found.covering.map(day => model_day(day)) == shop.clash(wish)
      expect found.left == shop.left(away, wish.who) and found.cost == shop.cost(away, wish)
      expect found.gaps.map(gap => model_day(gap.day)) == shop.short_days(away, wish)
      for gap in found.gaps {
        day = model_day(gap.day)
        expect gap.was_short == (shop.missing(away, day) > 0)
        expect gap.missing == shop.missing(away + [wish], day)
        expect gap.scarce.map(role => Int(role)) == shop.scarce(away + [wish], day)
      }

      if desk.states[at] is not :declined {
        listed = cover.choices(requests, found.gaps)
        for day in desk.short_days(at) {
          expect listed
              .filter(one => model_day(one.gap.day) == day)
              .filter_map(one => one.person.map(who => Int(who)))
            == desk.helpers(at, day)
        }
      }

      if desk.states[at] is :waiting {
        expect requests.blocked_by(requests.entries[at].request.leave).map(other => Int(other))
          == desk.blocked_by(wish)
      }
    }
  }
}

test "the queue agrees with the model in any shop" (
  shop: Shop,
  wishes: [Wish; 4],
  steps: [(u8, Choice); 6],
) {
  // Much cover would leave hardly a request that doesn't span some.
  extras = Set.of(shop.extras.first_items(each(0, 5))).keys()
  expect_agreement(Shop { ..shop, extras }, wishes, steps)
}

test "the queue agrees with the model in a shop where requests compete" (
  seed: u32,
  steps: [(u8, Choice); 6],
) {
  var rng = random.new(seed)
  var shop = model.draw_shop(edit rng)
  if each(false, true) { shop.extras = model.draw_extras(edit rng, shop) }
  expect_agreement(shop, model.draw_wishes(edit rng), steps)
}

// Otherwise the comparisons could pass without ever meeting an offer or a blocked request.
test "the competing shops often have each kind of request" {
  var safe = 0, blocking = 0, with_offer = 0, with_cover = 0
  for seed in 0..50 {
    var rng = random.new(seed)
    shop = model.draw_shop(edit rng)
    desk = Desk(shop, model.draw_wishes(edit rng))
    safe += desk.asked.count(wish => shop.is_safe([], wish))
    blocking += desk.asked.count(wish => not desk.blocked_by(wish).is_empty())
    with_offer += desk.asked.count(wish => shop.offer([], wish) is not none)
    with_cover += model.numbers(desk.asked.size)
      .count(at => desk.short_days(at).any(day => not desk.helpers(at, day).is_empty()))
  }

  expect safe >= 50 and blocking >= 50 and with_offer >= 50 and with_cover >= 50
}
