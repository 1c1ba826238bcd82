import random
import ./helpers { books_of, rebuilt_of, sale_of }

// Returns a word for each change: what was added, "^" before what was lifted, "v" before what was
// put back, or "~" for none of those.
fn moves(script: Str) -> Text {
  sale = sale_of(script)
  books = books_of(sale)
  names = books.things.map(thing => match thing.kind {
    :item(scan) => sale.scans[scan].sku
    :bag => "bag"
    :unscanned => "unscanned"
    :unidentified => "?"
  })

  var words = List<Text>(), next_thing = 0
  for step in books.steps {
    var parts = List<Text>()
    for _ in step.move.added {
      if not step.move.lifted.has(next_thing) { parts.push(names[next_thing]) }
      next_thing += 1
    }

    parts.extend(step.move.lifted.map(thing => "^{names[thing]}"))
    parts.extend(step.move.returned.map(thing => "v{names[thing]}"))
    if step.move.form == :nameless_repacking {
      parts.push(if step.change.grams < 0 { "^?" } else { "v?" })
    }

    words.push(if parts.is_empty() { "~" } else { parts.join("&") })
  }

  words.join(" ")
}

const three = "milk +2000 rice +1000 bread +700"

// Returns the moves that follow once those three are bagged, the scans made, and the three lifted.
fn moves_after_lift(script: Str, scans: Str = "") -> Text {
  moves("{three} {scans} -3700 {script}").trim_prefix("milk rice bread ^milk&^rice&^bread ")
}

const long_ago = "beans rice bread +700 choc +200"

// One scan and one placement

test "each item is matched to the placement that fits it" {
  expect moves("milk +2010 beans +495 figs:300 +302") == "milk beans figs"
  expect moves("beans soup +521 +499") == "soup beans"
  expect moves("milk beans +500 +2000") == "beans milk"
  expect moves("") == "" and moves("milk") == ""
}

test "one scan doesn't cover two placements" {
  expect moves("beans +500 +500") == "beans unscanned"
  expect moves("beans beans +500 +500 +500") == "beans beans unscanned"
}

test "a fresh scan comes before one that was left in the trolley, which can still be bagged" {
  expect moves("beans milk +2000 soup +503") == "milk soup"
  expect moves("beans milk +2000 rice +1000 +503") == "milk rice beans"
}

test "an item may be bagged just before it is scanned" {
  expect moves("milk +2000 +700 bread beans +500") == "milk bread beans"
  expect moves("milk +2000 +700 +700 bread") == "milk bread unscanned"
  expect moves("milk +2000 +700 bread +700") == "milk unscanned bread"
}

test "an item that is bagged, taken out, scanned and bagged again is one item" {
  expect moves("milk +2000 +700 -700 bread +700") == "milk bread ^bread vbread"
}

test "bumps and drift are no things" { expect moves("beans bump +500 +12 -9") == "~ beans ~ ~" }

test "drift isn't taken for a very light item from earlier or later in the sale" {
  expect moves("card beans +500 milk +2000 +12 card") == "beans milk ~"
  expect moves("beans +500 card +8") == "beans card"
}

test "a shopper's own bag is told from a scan and from goods" {
  expect moves("+80 beans +500") == "bag beans"
  expect moves("+500 milk +2000") == "bag milk"
  expect moves("+501 milk +2000") == "unscanned milk"
  expect moves("milk +2000 +150 +151") == "milk bag unscanned"
  expect moves("tea +80 +120") == "bag tea"
  expect moves("+120 tea +120") == "bag tea"
}

test "only the first item can arrive inside a bag" {
  expect moves("beans +580") == "beans&bag"
  expect moves("milk +2000 beans +580") == "milk beans"
  expect moves("+80 beans +580") == "bag beans"
}

// Weights that fit no scan

test "a weight that is off goes to the latest scan, unless it's far off or a better one follows" {
  expect moves("milk +2000 rice +1300") == "milk rice"
  expect moves("milk +2000 rice +1501") == "milk unscanned"
  expect moves("milk +2000 rice +1300 +1000") == "milk unscanned rice"
  expect moves("rice milk +2000 beans +500 +1300") == "milk beans unscanned"
}

test "a scan of no known weight takes the heaviest placement after it" {
  expect moves("mystery +300 +800 beans +500") == "unscanned mystery beans"
}

test "a scan doesn't wait for a later placement that is something else's" {
  expect moves("milk +2000 beans mystery +300 +500") == "milk mystery beans"
  expect moves("milk +2000 mystery beans bread +300 +1200") == "milk mystery beans&bread"
  expect moves("milk +2000 figs mystery +300 +800") == "milk mystery figs"
  expect moves("bread +700 -700 mystery +300 +700") == "bread ^bread mystery vbread"
  expect moves("milk +2000 mystery +300 +700 bread") == "milk mystery bread"
  expect moves("milk +2000 bread beans +950 +500") == "milk bread beans"
  expect moves("milk +2000 beans beans +650 +600") == "milk beans beans"
  expect moves("milk +2000 +700 bread bread +700") == "milk bread bread"
  expect moves("+700 bread -700 +1000 +700 rice") == "bread ^bread rice vbread"
}

test "a scan waits for a later placement that nothing else accounts for" {
  expect moves("milk +2000 beans mystery +300 +500 +500") == "milk unscanned beans mystery"
  expect moves("bread +700 -700 mystery +80 +700 +700") == "bread ^bread bag vbread mystery"
  expect moves("milk +2000 rice mystery +1400 +1060") == "milk mystery rice"
  expect moves("beans +500 milk tea +1500 +2120") == "beans unscanned milk&tea"
  expect moves("milk +2000 +700 bread bread +700 +700") == "milk unscanned bread bread"
}

test "a scan of no known weight waits for a light placement that follows a packing" {
  expect moves("milk +2000 mystery +80 -2080 +2200 +130").ends_with(" bag&vmilk&vbag mystery")
}

// Things that are bagged together

test "things that are bagged together share one placement" {
  expect moves("beans bread +1195") == "beans&bread"
  expect moves("beans beans beans +1000 +500") == "beans&beans beans"
  expect moves("beans bread rice tea +2320") == "beans&bread&rice&tea"
  expect moves("milk +70 bread +2700") == "bag milk&bread"
  expect books_of(sale_of("beans bread +1195")).things.map(thing => thing.grams) == [497, 698]
}

test "a light item goes in with a heavy one only if it isn't put down later" {
  expect moves("milk gum +2040") == "milk&gum"
  expect moves("milk gum +2040 +40") == "milk gum"
  expect moves("milk gum +2005") == "milk"
  expect moves("milk card +2004") == "milk"
  expect moves("beans soup rice +1020 +500 +520") == "rice beans soup"
}

test "an older pair is taken only in place of blame, and has no voided scan" {
  expect moves("{long_ago} soup +1500") == "bread choc beans&rice"
  expect moves("{long_ago} void:rice +1500") == "bread choc unscanned"
  expect moves("gum gum bread +700 choc +200 +80") == "bread choc bag"
  expect moves("{long_ago} mystery +300 +1500") == "bread choc mystery beans&rice"
}

test "a pair is taken though one of its scans could have a later placement" {
  expect moves("+1000 -1000 +2000 figs:1000 figs:3200 +4000 +1000")
    .ends_with(" figs&figs vunscanned")
}

test "unscanned weight that was lifted is a pair only if that was scanned since" {
  expect moves("+1500 -1500 {long_ago} +1500").ends_with(" beans&rice")
  expect moves("+1500 beans rice -1500 bread +700 choc +200 +1500").ends_with(" vunscanned")
}

// Scanning ahead

test "a later placement shows that a light item wasn't in with a heavy one" {
  expect moves("water choc +15200 tea +200 +120") == "water choc tea"
  expect moves("water choc +15200 tea +200 +120 beans rice +1000 +500")
    == "water choc tea rice beans"
  expect moves("water choc +15200 tea void:tea gum tea +200 +40 +120") == "water choc gum tea"
  expect moves("milk water +2000 choc +15000") == "milk water"
}

test "a later placement doesn't split a pair if it's another scan's, or is out of order" {
  expect moves("milk gum +2040 gum +40") == "milk&gum gum"
  expect moves("water choc +15200 tea +120 +200") == "water&choc tea unscanned"
  packing = each("+60 +40 +3300", "+60 +3300 +40")
  expect moves("milk gum +2040 rice +1300 -3340 {packing}").starts_with("milk&gum rice ")
}

test "a scan that's in line comes before a fresh one that's less close, or an earlier lift" {
  expect moves("milk beans +2000 soup +500 +520") == "milk beans soup"
  expect moves("+700 -700 milk bread +2000 tea +700 +120") == "unscanned ^unscanned milk bread tea"
  expect moves("milk +2000 soup +900 beans +515") == "milk unscanned beans"
}

test "a shopper may stay far ahead for longer than a search reaches" {
  scans = "water choc {"tea choc ".repeat(10)}"
  script = "{scans} +15200 {"tea +200 choc +120 ".repeat(80)} {"+200 +120 ".repeat(10)} +200"
  expect books_of(sale_of(script)).steps.all(step => step.move.scans().size == 1)
}

test "an item that a noisy scale could hide is no bag if it does show" {
  sale = sale_of("milk gum +2000 tea +40 +120")
  expect rebuilt_of(sale, Steadiness { noise: 20 }).books.tally()
    == bagging.Tally { items: 2160, bags: 0, unexplained: 0 }
}

test "an item that's lifted before its scan isn't waited for, though it goes back in its turn" {
  expect moves("+1000 -1000 rice +2000 milk -2000 +1000 +2000")
    == "rice ^rice milk ^milk vrice vmilk"
}

test "an item with no listed weight doesn't show that the one before it goes down later" {
  repacking = each("", "-80 -700 +780", "-2000 -80 +2000 +80")
  expect moves("milk +2000 +80 bread +500 mystery +700 {repacking} +80")
    .starts_with("milk bag bread mystery ")
}

// Extra weight that is taken off

test "a lift takes the extra off an item, though a bump or a repacking comes first" {
  expect moves("milk +2000 rice +1300 -300") == "milk rice&unscanned ^unscanned"
  expect moves("milk +2000 rice +1300 bump -2000 +2000 -300")
    == "milk rice&unscanned ~ ^milk vmilk ^unscanned"
  expect moves("milk +2000 tea +80 +400 -280") == "milk bag tea&unscanned ^unscanned"
}

test "a lift takes no extra off an item if it's too little, too late, or fits something else" {
  expect moves("milk +2000 rice +1300 -200") == "milk rice ^?"
  expect moves("milk +2000 rice +1300 tea -300") == "milk rice ^?"
  expect moves("milk +2000 rice +1300 +80 -300") == "milk rice bag ^?"
  expect moves("choc +200 rice +1200 -200") == "choc rice ^choc"
  expect moves("milk +2000 beans +700 +1200 -700") == "milk beans unscanned ^beans"
  expect moves("rice +1100 -100") == "rice&bag ^bag"
  expect moves("milk +2000 card +900 -900") == "milk unscanned ^unscanned"
}

// Lifting, putting back and emptying the scale

test "what is lifted and put back is the same thing" {
  expect moves("beans +500 -498 +503") == "beans ^beans vbeans"
  expect moves("beans +500 -500 bump +500") == "beans ^beans ~ vbeans"
  expect moves("bread +700 -700 beans +500 +700") == "bread ^bread beans vbread"
  expect moves("beans bread +1200 -700 +700") == "beans&bread ^bread vbread"
  expect moves("milk +2000 rice +1300 -1300 +1298") == "milk rice ^rice vrice"
}

test "two things can be lifted together, or go back together" {
  expect moves("beans +500 milk +2000 bread +700 -1200") == "beans milk bread ^beans&^bread"
  expect moves("beans +500 bread +700 -500 -700 +1200") == "beans bread ^beans ^bread vbeans&vbread"
  expect moves("bread +700 -700 beans +1200") == "bread ^bread beans&vbread"
}

test "a full bag can go to the trolley, and the shopper carries on" {
  expect moves("+80 beans +500 milk +2000 -2580 +80 beans +500")
    == "bag beans milk ^bag&^beans&^milk bag beans"
  expect moves("beans +500 bread +700 rice +1000 -2200 beans +500")
    == "beans bread rice ^beans&^bread&^rice beans"
}

test "a lift that leaves the scale within twice the noise of 0 takes everything" {
  expect moves("milk +2000 gum +40 -2040") == "milk gum ^milk&^gum"
  expect moves("milk +2000 -700 {each(-1290, -1310)}") == "milk ^? ^milk&^?"
  expect moves("milk +2000 -700 {each(-1289, -1311)}") == "milk ^? ^?"
  expect moves("milk +2000 -1985 -15") == "milk ^milk ~"
}

test "a load that goes back onto an emptied scale, and fits nothing, may have any of the goods" {
  expect moves("milk +2000 -700 -1300 tea +120 +700 +1300").ends_with(" tea vmilk&v? v?")
}

// Repacking

test "repacking doesn't stand in for a scan of the same weight" {
  expect moves("beans +500 beans -500 +500") == "beans ^beans vbeans"
  expect moves("beans +500 beans -500 bump +500") == "beans ^beans ~ vbeans"
  expect moves("beans +500 bread +700 beans -500 -700 +500 +700")
    == "beans bread ^beans ^bread vbeans vbread"
  expect moves("beans bread +1200 beans tea +120 -1200 +500 +700")
    == "beans&bread tea ^beans&^bread vbeans vbread"
  expect moves("milk +2000 -500 +500") == "milk ^? v?"
  expect moves("milk +2000 beans -500 +500") == "milk ^? v?"
}

test "repacking doesn't change what the placements around it are" {
  expect moves("milk gum +2040 -2040 +2000 +40") == "milk&gum ^milk&^gum vmilk vgum"
  expect moves("bread +700 +700 bread -1400 +700 +700") == "bread bread ^bread&^bread vbread vbread"
  expect moves("milk +2000 mystery -2000 +2000 tea +120 +800") == "milk ^milk vmilk tea mystery"
}

test "repacking or a bump after a scan doesn't turn unscanned weight into its item" {
  expect moves("milk +2000 +700 bread rice +1000 +700") == "milk unscanned rice bread"
  expect moves("milk +2000 +700 bread -2000 +2000 rice +1000 +700")
    == "milk unscanned ^milk vmilk rice bread"
  expect moves("milk +2000 +700 bread bump rice +1000 +700") == "milk unscanned ~ rice bread"
}

test "drift around a repacking is still drift" {
  expect moves("milk +2000 -20 -2000 +2000 +8") == "milk ~ ^milk vmilk ~"
}

// Packing into an own bag

test "goods that come back 25 to 150 g heavier are in an own bag" {
  expect moves("beans +500 -500 {each("+525", "+650")}") == "beans ^beans bag&vbeans"
  expect moves("beans +500 -500 {each("+524", "+651")}") == "beans ^beans unscanned"
  expect moves("beans +500 -12 +80") == "beans ~ bag"
  expect moves("beans +500 +350 -850 +930")
    == "beans unscanned ^beans&^unscanned bag&vbeans&vunscanned"
}

test "a new bag may go down first, last or with goods, though a scan is a bit like it" {
  expect moves("rice +1000 tea -1000 +80 +1000") == "rice ^rice bag vrice"
  expect moves("rice +1000 tea -1000 +1000 +80") == "rice ^rice vrice bag"
  expect moves("rice +1000 tea -1000 +1080") == "rice ^rice bag&vrice"
  expect moves("rice +1000 -1000 +993 bump +152") == "rice ^rice vrice ~ bag"
  expect moves("rice +1000 mystery -1000 +1000 +80") == "rice ^rice vrice mystery"
}

test "a light thing that goes back after the bag is no second bag" {
  expect moves("rice +1000 gum +40 -1040 {each("+80", "+60")} +1000 +40")
    == "rice gum ^rice&^gum bag vrice vgum"
  expect moves("gum +40 mystery +300 -340 +60 +300 +40")
    == "gum mystery ^gum&^mystery bag vmystery vgum"
  expect moves("+70 rice +1000 -1000 +1070 +70") == "bag rice ^rice bag&vrice bag"
  expect moves("rice +1000 gum +40 gum -1040 +1100 +40") == "rice gum ^rice&^gum bag&vrice&vgum gum"
}

test "light things go back after a light bag, though the loads before can't be named" {
  expect books_of(sale_of("milk +2000 gum +40 -2040 +60 +1000 +1000 +40")).tally()
    == bagging.Tally { items: 2040, bags: 60, unexplained: 0 }
  expect moves("beans +500 gum +40 -540 +60 +250 +250 +40").contains("unscanned unscanned")
}

test "there's no new bag if goods that aren't bagged yet fit the extra weight or a load" {
  expect moves("rice +1000 tea -1000 +120 +1000") == "rice ^rice tea vrice"
  expect moves("beans +500 tea +120 bread -620 +700") == "beans tea ^beans&^tea bread"
  expect moves("rice +1000 tea +120 beans bread -1120 +1200") == "rice tea ^rice&^tea beans&bread"
  expect moves("rice +1000 -1000 +120 +1000 tea") == "rice ^rice tea vrice"
  expect moves("beans +500 +155 -155 rice +1000 -1000 +1148")
    == "beans unscanned ^unscanned rice ^rice unscanned"
}

test "there's no new bag if all the weight can be things going back" {
  expect moves("milk +2000 -2000 +2050") == "milk ^milk vmilk"
  expect moves("tea +120 -120 rice +1000 -1000 +120 +1000") == "tea ^tea rice ^rice vtea vrice"
}

test "a heavy load doesn't hide a bag if that would leave something off the scale" {
  expect moves("gum +40 water +15000 -40 -15000 +15100") == "gum water ^gum ^water bag&vgum&vwater"
  expect moves("gum +40 water +15000 -40 -15000 +15094 +40") == "gum water ^gum ^water vwater vgum"
}

test "repacking is still found inside a stretch that has no new bag" {
  expect moves("milk +2000 rice +1000 bread +700 choc +200 tea -2000 -1900 +1200 +700 +2120")
    == "milk rice bread choc ^milk ^rice&^bread&^choc vrice&vchoc vbread tea&vmilk"
}

// Repacking that ends a few grams out

test "regrouped goods have come back if they end within 24 g" {
  expect moves_after_lift("+2700 {each(976, 1024)}") == "vmilk&vbread vrice"
  expect moves_after_lift("+1850 {each(1826, 1874)}") == "v? vmilk&vrice&vbread&v?"
  expect moves_after_lift("+1850 +1825") == "unscanned unscanned"
}

test "what a repacking ends out by is unexplained, even if a thing that light could be off" {
  expect books_of(sale_of("milk +2000 figs:15 +15 {each("-2015", "-15 -2000")} +2000")).tally()
    == bagging.Tally { items: 2015, bags: 0, unexplained: -15 }
}

test "a light thing that goes back last is no bag, though the scale was nearer without it" {
  expect moves("milk +2000 gum +40 -2040 +2022 +40") == "milk gum ^milk&^gum vmilk vgum"
  expect books_of(sale_of("milk +2000 figs:18 +18 -2018 +2000 +40")).tally().bags == 0
  expect moves("milk +2000 -2000 +1982 +40") == "milk ^milk vmilk bag"
}

test "there's no leeway if goods that aren't bagged yet fit the extra weight or a load" {
  expect moves_after_lift("+20 +3700", scans: "figs:20") == "figs vmilk&vrice&vbread"
  expect moves_after_lift("+1850 +1870", scans: "figs:20") == "unscanned unscanned"
  expect moves_after_lift("+1850 +1830", scans: "figs:20") == "v? vmilk&vrice&vbread&v?"
  expect moves_after_lift("+500 +3215", scans: "beans") == "beans unscanned"
  expect moves_after_lift("+620 +3065", scans: "beans tea") == "beans&tea vmilk&vrice"
  expect moves_after_lift("+3215 +500 beans") == "unscanned beans"
}

test "new goods don't spoil a near stretch that ends before them, or a later one" {
  expect moves_after_lift("+1850 +1830 +40", scans: "gum") == "v? vmilk&vrice&vbread&v? gum"
  expect moves_after_lift("+20 +3700 -3700 +1850 +1870", scans: "figs:20")
    == "figs vmilk&vrice&vbread ^milk&^rice&^bread v? vmilk&vrice&vbread&v?"
}

test "an item that's too light to weigh doesn't deny the leeway, though it may rule out a bag" {
  loads = each("+1850 +1861", "+1850 +1864", "+1850 +12 +1858")
  expect moves_after_lift(loads, scans: "card") == moves_after_lift(loads)
  expect moves_after_lift(loads).ends_with("vmilk&vrice&vbread&v?")
  expect moves_after_lift("+8 +1850 +1900", scans: "card") == "card unscanned unscanned"
}

test "a near stretch has placements for a scan to wait for only if it isn't repacking" {
  expect moves("milk +2000 mystery +300 -2300 +700 +1615").starts_with("milk mystery ")
  expect moves("milk +2000 bread mystery +300 -2300 +700 +1615")
    == "milk unscanned ^milk&^unscanned bread mystery"
}

test "there's no leeway for loads that are packed into an own bag" {
  expect moves_after_lift("+2700 +985 +80") == "vmilk&vbread vrice bag"
  expect moves("milk +2000 nuts +160 -8 -2160 +140 +2005 +160")
    == "milk nuts ~ ^milk&^nuts bag vmilk vnuts"
  expect moves("milk +2000 -12 -2000 +2000 +30") == "milk ~ ^milk vmilk bag"
}

test "a bag that is lifted first, and goes back with goods a few grams out, is no second bag" {
  expect moves("+80 rice +1000 -80 -1000 +1095") == "bag rice ^bag ^rice vbag&vrice"
}

test "a bag may go down after a near stretch, though a scan is a bit like it" {
  expect moves_after_lift("+2700 +1015 +80", scans: "tea") == "vmilk&vbread vrice bag"
}

// Voids

test "a voided scan is matched to no later placement, but its item keeps its name" {
  expect moves("milk void:milk +2000") == "unscanned"
  expect moves("milk milk void:milk +2000 +2000") == "milk unscanned"
  expect moves("tea void:tea +120") == "bag"
  expect moves("milk +2000 void:milk -2000 rice +1000 +2000") == "milk ^milk rice vmilk"
}

test "a void doesn't interrupt a repacking" {
  expect moves_after_lift("+1850 void:rice {each(1850, 1870)}") == "v? vmilk&vrice&vbread&v?"
}

test "a scan doesn't wait for a placement that comes after its void" {
  expect moves("milk +2000 rice +1300 void:rice {each("+1000", "+1100")}") == "milk rice unscanned"
  expect moves("milk +2000 mystery +300 void:mystery +800") == "milk mystery unscanned"
  expect moves("beans bread +1200 void:beans +500") == "beans&bread unscanned"
  expect moves("milk +2000 +700 bread void:bread +700") == "milk bread unscanned"
  expect moves("milk +2000 rice +1300 void:milk +1000") == "milk unscanned rice"
}

test "a double scan that's voided takes nothing from an own bag" {
  expect moves("beans beans void:beans +580") == "beans&bag"
  expect moves("+120 tea tea void:tea +120") == "bag tea"
}

test "a scan that's voided in a repacking rules out neither a bag nor the leeway" {
  expect moves("rice +1000 tea -1000 void:tea +1120") == "rice ^rice bag&vrice"
  expect moves_after_lift("void:beans +500 +3215", scans: "beans") == "v? vmilk&vrice&vbread&v?"
  expect moves_after_lift("+500 void:beans +3215", scans: "beans") == "beans unscanned"
}

test "a scan that will take an item over wasn't bagged early" {
  expect moves("milk +2000 {each("void:milk +2000", "+2000 void:milk")} milk") == "milk unscanned"
  expect moves("milk +2000 void:milk +2030 -2000 milk") == "milk milk ^milk"
}

test "a lift that fits a voided item takes it, though a paid one is closer" {
  expect moves("beans +500 soup +505 void:beans -505") == "beans soup ^beans"
  expect moves("beans +500 soup +525 void:beans -525") == "beans soup ^soup"
  expect moves("beans +500 soup +505 rice +1000 void:beans -1505").ends_with(" ^beans&^rice")
  expect moves("beans +500 soup +505 rice +1000 void:beans void:soup -1000")
    .ends_with(" ^beans&^soup")
}

test "a voided item isn't lifted in place of unscanned weight, nor to make up a load by chance" {
  expect moves("beans +500 +505 void:beans -505") == "beans unscanned ^unscanned"
  expect moves("beans +500 soup +505 rice +1000 void:beans -1000").ends_with(" ^rice")
  expect moves("milk +2000 gum +40 void:gum -2000") == "milk gum ^milk"
  expect moves("milk +2000 gum +40 void:gum -2040") == "milk gum ^milk&^gum"
}

test "a gain that fits a paid item is that, though a voided one is closer" {
  expect moves("beans +500 soup +505 -1005 void:beans +500").ends_with(" vsoup")
  expect moves("soup +505 beans +500 rice +1000 -505 -1500 void:beans gum +1500")
    .ends_with(" vsoup&vrice")
  expect moves("beans +500 rice +1000 soup void:beans -1500 +500").ends_with(" soup")
  expect moves("beans +500 void:beans -500 rice +1000 +500 soup").ends_with(" soup")
}

test "a paid item is taken for a voided one going straight back, unless that's repacking" {
  expect moves("beans +500 soup void:beans -500 +511") == "beans ^beans soup"
  expect moves("beans +500 soup void:beans -500 +510") == "beans ^beans vbeans"
}

test "a load may go back without its voided item, which may follow" {
  expect moves("{three} tea +120 -3820 void:tea +3700").ends_with(" vmilk&vrice&vbread")
  expect moves("{three} tea +120 -3820 void:tea +120").ends_with(" vtea")
  expect moves("{three} gum +40 -3740 void:gum +3700").ends_with(" vmilk&vrice&vbread")
  expect moves("{three} gum +40 -3740 void:gum card +3740").ends_with("&vbread&vgum")
}

test "an item that's voided, lifted and scanned again is paid for when it goes back" {
  sku = each("beans", "soup", "bread", "mystery")
  expect moves("{sku} +500 void:{sku} -500 {sku} +500") == "{sku} ^{sku} {sku}"
  expect moves("beans +500 void:beans -500 rice +1000 +500 beans") == "beans ^beans rice vbeans"
}

test "in a repacking, a voided item comes off first and goes back last" {
  both = "beans +500 soup {each("+500", "+505")}"
  expect moves("{both} void:beans -505 -500 +500 +505") == "beans soup ^beans ^soup vsoup vbeans"
  expect moves("{both} -1005 void:beans +500 +505").ends_with(" vsoup vbeans")
  expect moves("{both} -1005 void:soup +505 +500").ends_with(" vbeans vsoup")
  expect moves("{both} rice +1000 -2005 void:beans +80 +1500 +505")
    .ends_with(" bag vsoup&vrice vbeans")
  expect moves("{both} rice +1000 -2005 void:beans +1520 +505").ends_with(" vsoup&vrice vbeans")
}

test "a repacking's later loads can show that paid items were lifted, and not a voided one" {
  shopping = "beans +500 soup +505 rice +1000 void:rice -1005"
  expect moves("{shopping} +1005").ends_with(" ^rice vrice")
  expect moves("{shopping} +500 +505").ends_with(" ^beans&^soup vbeans vsoup")
}

// Any sale at all

// None of these weighs what a few of the others do.
table Pick       | scan: Str    | grams: Int {
  light          | "choc"       | 200
  heavy          | "figs:12800" | 12_800
  misweighed     | "figs:2080"  | 1600
  unlisted       | "mystery"    | 300
  heavy_unlisted | "figs"       | 5000
}

type Picks = List<Pick> where 1 <= it.size <= 5

test "whatever order scanned goods are bagged in, each is matched and none is unscanned" (
  picks: Picks,
  seed: Int,
  has_put_back: Bool,
  is_first_early: Bool,
) {
  var rng = random.new(seed), script = "rice +1000 bread +700"
  var loads = picks.map(pick => "+{pick.grams}")
  if is_first_early and picks[0] is :light | :heavy { script.add(" {loads.remove(0)}") }
  if has_put_back {
    script.add(" -700")
    loads.push("+700")
  }

  rng.shuffle(edit loads)
  books = books_of(sale_of("{script} {picks.map(pick => pick.scan).join(" ")} {loads.join(" ")}"))
  expect books.step_of_scan.size == 2 + picks.size
  expect books.tally().items == 1700 + picks.sum(pick => pick.grams)
}

table Action   | script: Str {
  scan_beans   | "beans"
  scan_soup    | "soup"
  scan_tea     | "tea"
  scan_mystery | "mystery"
  put_500      | "+500"
  put_620      | "+620"
  put_120      | "+120"
  put_1000     | "+1000"
  lift_500     | "-500"
  lift_620     | "-620"
  lift_120     | "-120"
  creep        | "+9"
  bump         | "bump"
}

test "whatever a shopper does, the books describe a real bagging area" (actions: List<Action>) {
  sale = sale_of(actions.map(action => action.script).join(" "))
  books = books_of(sale)
  for scan in 0..sale.scans.size {
    expect books.things.count(thing => thing.kind == :item(scan)) <= 1
  }

  var is_on_scale = List<Bool>()
  for step in books.steps {
    for thing in step.move.added {
      expect thing.grams > 0
      is_on_scale.push(true)
    }

    if step.move.form == :nameless_repacking {
      expect step.move.is_repacking() and step.move.added.all(thing => thing.kind is :bag)
    } else if step.move.lifted.is_empty()
        and step.move.returned.is_empty()
        and step.move != Move {} {
      expect step.move.added.sum(thing => thing.grams) == step.change.grams
    }

    for thing in step.move.lifted { expect replace(edit is_on_scale[thing], false) }
    for thing in step.move.returned { expect not replace(edit is_on_scale[thing], true) }
  }

  expect books.things.map(thing => thing.is_on_scale) == is_on_scale
}

// That stretches don't overlap, and that a new bag has a load to go down with, is checked only as
// the program runs. These weights lie on both sides of the limits for noise, leeway and a bag.
test "in every short run of close weights, all that repacking lifts goes back" {
  (shopping, levels) = each(
    ("beans +500 gum +40", [0, 40, 500, 529, 534, 540, 550, 551, 565, 691]),
    ("milk +2000 gum +40", [0, 1000, 2000, 2015, 2016, 2029, 2040, 2051, 2064, 2065]),
  )
  noise = each(Noise(0), 5, 20)
  for number in 0..10_000 {
    var sale = sale_of("{shopping} 0 0 0 0")
    for place in 0..4 {
      sale.readings[2 + place].grams = levels[number / 10.pow(place) % 10]
    }

    books = rebuild(sale, [none, none], Steadiness { noise })
    repacking = books.steps.map(step => step.move).filter(move => move.is_repacking())
    expect repacking.flat_map(move => move.lifted).sorted()
      == repacking.flat_map(move => move.returned).sorted()
  }
}
