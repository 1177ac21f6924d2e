{"items":[{"id":1,"name":"Stoneware mug","size":{"length":4.75,"width":3.50,"height":4.00},
  "weight":14.0,"fragility":"fragile","is_upright":false,"price":24.00,"cost":6.00},
{"id":2,"name":"Jar of honey","size":{"length":3.00,"width":3.00,"height":5.00},
  "weight":22.0,"fragility":"delicate","is_upright":true,"price":14.00,"cost":5.00},
{"id":3,"name":"Cookbook","size":{"length":10.00,"width":8.00,"height":1.25},
  "weight":34.0,"fragility":"sturdy","is_upright":false,"price":18.00,"cost":3.00},
{"id":4,"name":"Linen lampshade","size":{"length":10.00,"width":10.00,"height":7.00},
  "weight":9.0,"fragility":"delicate","is_upright":false,"price":38.00,"cost":9.00},
{"id":5,"name":"Candlestick","size":{"length":3.00,"width":3.00,"height":9.00},
  "weight":19.0,"fragility":"delicate","is_upright":false,"price":22.00,"cost":4.00},
{"id":6,"name":"Potted cactus","size":{"length":4.00,"width":4.00,"height":6.00},
  "weight":17.0,"fragility":"fragile","is_upright":true,"price":16.00,"cost":4.50},
{"id":7,"name":"Iron skillet","size":{"length":15.50,"width":10.25,"height":2.00},
  "weight":82.0,"fragility":"sturdy","is_upright":false,"price":45.00,"cost":12.00},
{"id":8,"name":"Wool blanket","size":{"length":13.00,"width":11.00,"height":4.00},
  "weight":40.0,"fragility":"sturdy","is_upright":false,"price":60.00,"cost":20.00}],
"cartons":[{"id":1,"name":"Cube","inside":{"length":6.75,"width":6.75,"height":6.75},
  "wall":0.12,"weight":4.0,"cost":0.55,"on_hand":12},
{"id":2,"name":"Book box","inside":{"length":11.75,"width":8.75,"height":3.75},
  "wall":0.12,"weight":5.5,"cost":0.70,"on_hand":8},
{"id":3,"name":"Small","inside":{"length":11.75,"width":10.75,"height":7.75},
  "wall":0.12,"weight":8.0,"cost":0.90,"on_hand":6},
{"id":4,"name":"Medium","inside":{"length":11.75,"width":11.75,"height":8.75},
  "wall":0.12,"weight":11.0,"cost":1.15,"on_hand":5},
{"id":5,"name":"Flat","inside":{"length":16.75,"width":12.75,"height":6.75},
  "wall":0.12,"weight":14.0,"cost":1.40,"on_hand":3},
{"id":6,"name":"Large","inside":{"length":17.75,"width":14.75,"height":12.75},
  "wall":0.12,"weight":22.0,"cost":2.10,"on_hand":2}],
"rates":[{"id":1,"up_to":0.50,"near":5.10,"mid":5.50,"far":6.10},
{"id":2,"up_to":1.00,"near":6.40,"mid":7.10,"far":8.20},
{"id":3,"up_to":2.00,"near":7.20,"mid":8.30,"far":10.40},
{"id":4,"up_to":3.00,"near":7.90,"mid":9.40,"far":12.30},
{"id":5,"up_to":5.00,"near":8.90,"mid":11.20,"far":15.10},
{"id":6,"up_to":8.00,"near":10.30,"mid":13.40,"far":19.20},
{"id":7,"up_to":12.00,"near":12.60,"mid":17.90,"far":25.80},
{"id":8,"up_to":16.00,"near":14.90,"mid":23.50,"far":33.60},
{"id":9,"up_to":20.00,"near":16.80,"mid":28.70,"far":41.50},
{"id":10,"up_to":30.00,"near":19.40,"mid":36.20,"far":56.90},
{"id":11,"up_to":50.00,"near":34.50,"mid":58.40,"far":88.00}],
"divisor":166,"supplies":{"padding":{"sturdy":0.10,"delicate":0.50,"fragile":1.00},
"wrap":{"cost":2.40,"weight":8.0},"fill":{"cost":0.60,"weight":10.0},"tape":{"cost":0.25,"weight":0.5}},
"fees":{"share":9.50,"flat":0.45},
"order":{"buyer":"Dana Whitlock","quantities":[[1,2],[2,1],[3,1],[4,1]],"zone":"mid","shipping":25.00}}
