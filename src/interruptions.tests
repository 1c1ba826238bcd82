import ./audit { Audit }
import ./helpers { catalog_of, groceries, rebuilt_of, sale_of }
import ./sales { Sale }
import ./scale { Steadiness }

// The audit has found nothing, so only the sale itself can explain its alerts.
fn interruptions_in(sale: Sale) -> List<Interruption> {
  catalog = catalog_of(groceries)
  audit = Audit.new([], catalog, Steadiness {})
  rebuilt = rebuilt_of(sale)
  interruptions(Context { rebuilt, catalog, audit, is_in_blank_run: false })
}

fn causes(script: Str) -> Text {
  interruptions_in(sale_of(script)).map(each => each.reason.cause.name).join(" ")
}

test "each alert is put down to what came just before it" {
  expect causes("+80 ! ok beans bread +1200 ! ok -700 ! ok +700 ! ok -1280 !")
    == "own_bag bagged_together repacked repacked taken_off"
  expect causes("milk +2000 +700 ! -700 bread +700") == "bagged_before_scan"
  expect causes("milk +2000 . . bump !") == "unsettled"
  expect causes("milk +2000 !") == "nothing_wrong"
  expect causes("! +80") == "nothing_wrong"
  expect causes("milk . !") == "no_readings"
}

test "a scan with nothing put down is a cause" {
  expect causes("+0 card . ! ok milk . . . . ! ok") == "too_light not_bagged"
  expect interruptions_in(sale_of("milk . ! +2000"))[0].reason == Reason {
    cause: :not_bagged,
    story: "scanned Milk, and bagged it only after the alert",
    sku: "milk",
  }
}

test "a quick scan or a bump doesn't hide the cause" {
  expect causes("+80 milk !") == "own_bag"
  expect causes("+80 bump !") == "own_bag"
  expect causes("+80 milk . !") == "not_bagged"
}

test "what was overridden, or is long past, isn't blamed unless nothing has happened since" {
  expect causes("+80 milk +2000 !") == "nothing_wrong"
  expect causes("+80 ! ok . . . !") == "own_bag own_bag"
  expect causes("milk +2000 +900 ! ok tea +120 !") == "unscanned nothing_wrong"
}

test "no alert is a false alarm while unscanned weight that nobody accepted is on the scale" {
  expect causes("milk +2000 +900 tea +120 . . +80 !") == "unscanned"
  expect causes("milk +2000 +900 -900 +900 tea +120 -120 !") == "unscanned"
  expect causes("milk +2000 +900 -900 bread +1600 !") == "unscanned"
  expect causes("milk +2000 rice +1300 tea +120 bump !") == "wrong_weight"
  expect causes("milk +2000 +900 -900 tea +120 . . +80 !") == "own_bag"
}

test "no alert is a false alarm while an item that's on the scale has yet to be scanned" {
  since = each("+80", "+12", "-700 +700", "-2700 +2700")
  expect causes("milk +2000 +700 {since} ! ok bread") == "bagged_before_scan"
  expect causes("milk +2000 +700 bread . . . +80 !") == "own_bag"
}

test "a weight that doesn't fit its scan is still in doubt once it's lifted and put back" {
  expect causes("milk +2000 rice +1300 -1300 +1300 !") == "wrong_weight"
  expect causes("milk +2000 rice +1300 -3300 +3300 tea +120 bump !") == "wrong_weight"
  expect causes("milk +2000 rice +1300 ok -1300 +1300 !") == "repacked"
}

test "weight that comes and goes in a stretch is repacking, even if it was unscanned before" {
  expect causes("+1000 milk +2000 -1000 -2000 +1000 ! -1000 +2000") == "repacked"
}

test "no number of bumps hides unscanned weight" {
  expect causes("milk +2000 +900 {"bump ".repeat(150)}!") == "unscanned"
}

test "unscanned weight isn't blamed for later alerts once it has gone, or has been accepted" {
  expect causes("milk +2000 +350 -2350 +2350 -350 tea +120 . . +80 !") == "own_bag"
  expect causes("milk +2000 +350 ok -2350 +2350 tea +120 . . +80 !") == "own_bag"
  expect causes("milk +2000 +350 ok -2350 +350 +2000 !") == "repacked"
  expect causes("milk +2000 +350 -350 ok +350 tea +120 . . +80 !") == "unscanned"
}

test "an alert that comes as a good item lands is the scale's impatience" {
  sale = sale_of("milk +2000")
  early = Sale { ..sale, alerts: [Alert { at: sale.readings[0].at + 499ms, overrides_before: 0 }] }
  expect interruptions_in(early)[0].reason.cause == :unsettled
}

test "a voided scan's alert blames no product, whether the void comes before it or after" {
  expect causes("+0 card . ! ok milk void:milk ! void:card") == "voided voided"
  expect interruptions_in(sale_of("milk . ! +2000 void:milk"))[0].reason
    == Reason { cause: :voided, story: "scanned Milk, and bagged it only after the alert" }
}

test "a lift is put down to a void only if all of it is voided, and stays off" {
  expect causes("milk +2000 rice +1000 void:milk -3000 ! void:rice") == "voided"
  expect causes("{each("rice +1000", "+500 +500")} milk +2000 void:milk -3000 !") == "taken_off"
  expect causes("milk +2000 void:milk -2000 ! +2000") == "repacked"
  expect causes("milk +2000 void:milk milk -2000 !") == "taken_off"
}

test "a scan that takes an item over isn't blamed for bagging nothing" {
  expect causes("milk +2000 void:milk milk . !") == "nothing_wrong"
}

test "a voided item is in doubt on the scale, until it's accepted there or taken over" {
  expect causes("milk +2000 ok ! void:milk ! ok ! -2000 +2000 !")
    == "nothing_wrong not_removed nothing_wrong repacked"
  expect causes("milk +2000 -2000 void:milk ok +2000 tea +120 . . +80 !") == "not_removed"
  expect causes("milk +2000 void:milk ok milk ! void:milk !") == "nothing_wrong not_removed"
}

test "among goods in doubt, a voided item dates from its void or its latest return" {
  expect causes("milk +2000 +900 void:milk ! +350 ! -2000 +2000 !")
    == "not_removed unscanned not_removed"
}

test "a void and a new scan don't clear a weight that doesn't fit" {
  expect causes("milk +2000 rice +1300 void:rice ! rice !") == "not_removed wrong_weight"
}

test "a void comes before the alerts and overrides that have its time, and ends no wait" {
  var sale = sale_of("milk +2000 ! void:milk ok !")
  expect interruptions_in(sale)[0].wait?.length == 4s
  sale.alerts[0].at = sale.voids[0].at
  sale.overrides[0] = sale.voids[0].at
  expect interruptions_in(sale).map(each => each.reason.cause) == [:not_removed, :nothing_wrong]
}

// How goods get onto the scale: after their scan, with none, heavier than it, or before it.
type Arrival = scanned | unscanned | misweighed | early

type Place = Int where 0 <= it <= 5
type Deed = bring(Arrival) | move(Place) | repack | scan_early | override
type Deeds = List<Deed> where it.size <= 30
type Goods { grams: Int, is_in_doubt: Bool, is_on_scale: Bool = true, has_moved: Bool = false }

// A sale's script, and what's really so. Each of the goods weighs twice the one before, so the
// weights always tell what moved, and none is out by as little as a bag, or by what another weighs.
// `early` is the one that's waiting for its scan.
type Visit { script: Text = "", goods: List<Goods> = [], early: Size? = none }

fn Visit.scan_early(edit self) {
  edit goods = @goods[@early.take() else return]
  @script.add(" figs:{goods.grams}")
  goods.is_in_doubt = false
}

fn Visit.bring(edit self, arrival: Arrival) {
  if arrival != :unscanned { @scan_early() }
  grams = 1000 << @goods.size
  match arrival {
    :scanned => @script.add(" figs:{grams}")
    :misweighed => @script.add(" figs:{grams * 82 / 100}")
    :early => @early = @goods.size
    :unscanned => {}
  }

  @script.add(" +{grams}")
  @goods.push(Goods { grams, is_in_doubt: arrival != :scanned })
}

fn Visit.move(edit self, place: Place) {
  // Goods that go on and off again while heavier ones are lifted count as part of that repacking.
  own = @goods[place]
  is_heavier_off = @goods[place + 1..].any(heavier => not heavier.is_on_scale)
  if own.is_on_scale and own.has_moved and is_heavier_off { return }

  @script.add(" {if own.is_on_scale { -own.grams } else { own.grams }}")
  @goods[place] = Goods { ..own, is_on_scale: not own.is_on_scale, has_moved: true }
}

fn Visit.act(edit self, deed: Deed) {
  match deed {
    :bring(arrival) => if @goods.size < 6 { @bring(arrival) }
    :move(place) => if place < @goods.size { @move(place) }
    :repack => {
      load = @goods.sum(goods => if goods.is_on_scale { goods.grams } else { 0 })
      @script.add(" {-load} {load}")
    }
    :scan_early => @scan_early()
    :override => {
      @script.add(" ok")
      for edit goods in @goods {
        if goods.is_on_scale { goods.is_in_doubt = false }
      }
    }
  }
}

test "an alert at a bump is false just if all the goods are scanned or accepted" (deeds: Deeds) {
  var visit = Visit {}, truth = List<Bool>()
  for deed in deeds {
    visit.act(deed)
    visit.script.add(" . . . bump !")
    truth.push(not visit.goods.any(goods => goods.is_on_scale and goods.is_in_doubt))
  }

  visit.scan_early()
  expect interruptions_in(sale_of(visit.script)).map(each => each.reason.cause.is_false_alarm)
    == truth
}

test "an alert before extra weight comes off keeps its cause" {
  expect causes("milk +2000 rice +1900 ! -900 ! tea +120 +80 !") == "wrong_weight unscanned own_bag"
  expect causes("milk +2000 rice beans +500 +1900 ! -900") == "unscanned"
  expect causes("milk +2000 gum +140 ! -100") == "own_bag"
  expect causes("milk +2000 +900 gum +140 ! -100") == "unscanned"
}
