sku,name,grams,tolerance
1001,Full cream milk 2L,2110,
1002,Wholemeal loaf,760,
1003,Yeast spread 380g,590,
1004,Chocolate biscuits,215,
1005,Long grain rice 1kg,1015,
1006,Baked beans,480,
1007,Wheat biscuits 1.2kg,1330,
1008,Muesli bars,190,
1009,Roast chicken,1150,250
1010,Gift card,4,
1011,Spring water 24 pack,14900,
4011,Bananas,,
