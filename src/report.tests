import ./helpers { review_of, sale_of, troubled_store }

fn sample() -> Review {
  sales = troubled_store() + [
    sale_of("tea +120 beans +600 ! . . ok +900 ! -900 card . !", "2"),
    sale_of("rice +1100 ! ok", "4"),
  ]
  review_of(sales)
}

test "the summary gives the totals, the findings and the three rankings" {
  expect summary(sample()) == """
    6 sales on 4 lanes raised 4 alerts, with 3 false alarms.
    Shoppers waited 0:12 in all, and 0:08 of that on false alarms.
    That leaves out 1 alert whose end isn't in the log.

    CATALOG WEIGHTS THAT LOOK WRONG
    Beans (sku beans) is listed at 500 g, but weighs about 600 g.
      From 7 weighings on lanes 1, 2 and 3.

    SCALES THAT LOOK WRONG
    Lane 4 reads 10.0% heavy, and is off on 6 of 6 products.

    CAUSES
    cause                 alerts  waited  false alarm
    wrong catalog weight       1    0:06  yes
    too light to weigh         1    0:00  yes
    scale misreads             1    0:02  yes
    unscanned weight           1    0:04  no

    PRODUCTS
    product    sku    scans  alerts  false  waited  main cause
    Gift card  card       1       1      1    0:00  too light to weigh
    Beans      beans      8       1      1    0:06  wrong catalog weight

    LANES
    lane  sales  false per 100  alerts  false  waited  main cause
    2         2          100.0       3      2    0:10  wrong catalog weight
    4         2           50.0       1      1    0:02  scale misreads
    1         1            0.0       0      0    0:00
    3         1            0.0       0      0    0:00

    """
}

test "the alerts of all lanes are listed in time order, each with its wait" {
  expect alert_list(sample()).lines().filter(each => each.starts_with("1970")) == [
    "1970-01-01 00:00:06  lane 4  sale s  waited 0:02 for an attendant",
    "1970-01-01 00:00:10  lane 2  sale s  waited 0:06 for an attendant",
    "1970-01-01 00:00:20  lane 2  sale s  carried on after 0:04",
    "1970-01-01 00:00:28  lane 2  sale s  wait unknown",
  ]
}

expect [499ms, 59_500ms, 3599s, 11_100s].map(length => wait_text(length))
  == ["0:00", "1:00", "59:59", "3:05:00"]

expect fault_text(:misreads(-45, 5, 6)) == "reads 4.5% light, and is off on 5 of 6 products"
expect fault_text(:drifts(5, 6)) == "drifts, in 5 of 6 sales"
expect fault_text(:slow_to_settle(5, 6)) == "is slow to settle, in 5 of 6 sales"
