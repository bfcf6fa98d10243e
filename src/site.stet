// What the association says about the hut itself: its season, demand, permit and fixed prices.
import json { Json }
import time { Date }
import ./demand { Demand, Hours }
import ./input { Invalid }
import ./units { Extra, Flow, Pressure, Price, Share, Watts }

// A day that every year has, so not 29 February.
pub data MonthDay { month: Int, day: Int } where Date.of(2001, month, day) is not none

MonthDay is Shown {
  fn text(self) -> Text { "{@month.zero_pad(2)}-{@day.zero_pad(2)}" }
}

pub MonthDay is FromText {
  misfit = "must be a month and a day that every year has, as in 06-15"

  fn read(text: Str) -> MonthDay? {
    date = try Date.read("2001-{text}")
    MonthDay { month: date.month, day: date.day }
  }
}

// The power that the hut needs from this day until the next period begins.
pub data Period { from: MonthDay, watts: Watts?, hourly_watts: Hours? }
  where (watts is none) != (hourly_watts is none),
    "needs either watts or hourly_watts, and not both"

pub fn Period.demand(self) -> Demand {
  claim is_stated(result, self)

  if @hourly_watts is some(hours) { return Demand { hours } }
  Demand.steady(@watts else panic("a period has one or the other"))
}

// The day has the period's hourly watts, or its steady watts in every hour.
spec fn is_stated(needs: Demand, period: Period) -> Bool {
  period.hourly_watts == needs.hours or every load in needs.hours { period.watts == load }
}

pub type NozzleCount = Int where 1 <= it <= 100

pub data Site {
  opens: MonthDay,
  closes: MonthDay,  // This day is still open. If it's before `opens`, it's in the next year.
  demand: List<Period>,
  reserve: Flow,
  drinking: Flow = 0,  // what the hut asks for at the intake, on every open day
  surge: Pressure,
  fittings: Extra,
  efficiency: Share,  // from the jets to the hut's sockets
  max_nozzles: NozzleCount,
  turbine_price: Price,
  reducer_price: Price,
}
  where demand.first() is some(first) and first.from == opens,
    "demand has to begin on the day that the hut opens",
    is_in_order(demand, opens, closes), "demand has to be in order, and within the season"

Site is Json {
  reserve as "reserved_flow_l_s"
  drinking as "drinking_water_l_s"
  surge as "surge_allowance_bar"
  fittings as "fittings_percent"
  efficiency as "efficiency_percent"
  turbine_price as "turbine_eur"
  reducer_price as "reducer_eur"
}

pub fn read(text: Str) -> Site {
  (hut, settings) = (json.decode_strict<Site>(text), json.parse(text)) catch e {
    fail Invalid { message: "{e}" }
  }

  for name in ["turbine_eur", "reducer_eur"] {
    input.check_price(name, settings.at(name).json().trim_chars(`"`))
  }

  hut
}

// A number that sorts the days of the year, starting from the day that the hut opens.
fn place(month: Int, day: Int, opens: MonthDay) -> Int {
  if (month, day) < (opens.month, opens.day) { (month + 12) * 32 + day } else { month * 32 + day }
}

fn MonthDay.place(self, opens: MonthDay) -> Int { place(@month, @day, opens) }

fn is_in_order(demand: [Period], opens: MonthDay, closes: MonthDay) -> Bool {
  for i in 1..demand.size {
    if demand[i].from.place(opens) <= demand[i - 1].from.place(opens) { return false }
  }

  demand.all(period => period.from.place(opens) <= closes.place(opens))
}

// The dates are an opening day, and the first closing day from then on.
pub spec fn is_season(opens: Date, closes: Date, hut: Site) -> Bool {
  (opens.month, opens.day) == (hut.opens.month, hut.opens.day)
    and (closes.month, closes.day) == (hut.closes.month, hut.closes.day)
    and (opens.year, opens.month, opens.day) <= (closes.year, closes.month, closes.day)
    and (closes.year - 1, closes.month, closes.day) < (opens.year, opens.month, opens.day)
}

// The first and last days of the season that opens in this year, if the calendar has them.
pub fn Site.season_in(self, year: Int) -> (Date, Date)? {
  claim if result is some((opens, closes)) { opens.year == year and is_season(opens, closes, self) }

  spans_new_year = (@closes.month, @closes.day) < (@opens.month, @opens.day)
  closing_year = if spans_new_year { year + 1 } else { year }
  (
    try Date.of(year, @opens.month, @opens.day),
    try Date.of(closing_year, @closes.month, @closes.day),
  )
}

// Going through the year from the opening day, the period has begun by this date.
spec fn has_begun(period: Period, date: Date, hut: Site) -> Bool {
  opens = (hut.opens.month, hut.opens.day)
  from = (period.from.month, period.from.day)
  today = (date.month, date.day)
  if opens <= today { opens <= from and from <= today } else { opens <= from or from <= today }
}

// The demand is that of the last period to have begun.
pub spec fn is_demand(needs: Demand, date: Date, hut: Site) -> Bool {
  any i, period in hut.demand {
    is_stated(needs, period)
      and has_begun(period, date, hut)
      and every later in i + 1..hut.demand.size { not has_begun(hut.demand[later], date, hut) }
  }
}

pub fn Site.demand_on(self, date: Date) -> Demand {
  claim is_demand(result, date, self)

  today = place(date.month, date.day, @opens)
  period = @demand.last_where(each => each.from.place(@opens) <= today)
    else panic("the first period begins on the opening day")
  period.demand()
}
