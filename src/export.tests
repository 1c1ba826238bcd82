import ./helpers { review_of, sale_of, troubled_store }
import ./scale_audit { Fault }

fn exported(take sales: List<Sale>) -> Text { to_json(review_of(sales)) }

test "a sale in the JSON has its grams and its alerts" {
  expect exported([Sale { ..sale_of("+80 ! ok rice +1300 ! +9"), offset: 570 }])
    == `{"catalog_weights":[],"scales":[],`
      + `"products":[{"id":"rice","uses":1,"alerts":1,"false_alarms":0,"waited_ms":0}],`
      + `"lanes":[{"id":"1","uses":1,"alerts":2,"false_alarms":1,"waited_ms":2000}],`
      + `"sales":[{"lane":"1","sale":"s","started":"1970-01-01T09:30:00+09:30",`
      + `"item_grams":1300,"bag_grams":80,"unexplained_grams":9,"final_grams":1389,"alerts":[`
      + `{"time":"1970-01-01T09:30:04+09:30","code":"","cause":"own_bag","is_false_alarm":true,`
      + `"explanation":"put down the shopper's own bag (+80 g); it weighs what a bag does",`
      + `"waited_ms":2000,"ended_by":"override"},`
      + `{"time":"1970-01-01T09:30:12+09:30","code":"","cause":"wrong_weight","is_false_alarm":false,`
      + `"explanation":"put down Rice (+1,300 g); listed at 1,000 g","sku":"rice"}]}]}`
      + "\n"
}

test "the findings come first in the JSON" {
  expect exported(troubled_store()).starts_with(
    `{"catalog_weights":[{"sku":"beans","listed_grams":500,"likely_grams":600,`
      + `"lanes":["1","2","3"],"weighings":6}],"scales":[{"lane":"4","fault":"misreads",`
      + `"explanation":"reads 10.0% heavy, and is off on 6 of 6 products"}],`
  )
}

expect [Fault.drifts(5, 6), :slow_to_settle(5, 6)].map(
  fault => scale_entry(ScaleDoubt { lane: "1", fault }).fault
) == ["drifts", "slow_to_settle"]
