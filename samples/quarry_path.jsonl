{"call":"site","limit":55,"period":10,"sources":[{"name":"crusher","at":{"x":0,"y":0},"height":2.5,"power":115,"hours":10,"min_hours":4},{"name":"drill","at":{"x":210,"y":-90},"height":2.5,"power":113,"hours":6,"min_hours":2},{"name":"loader","at":{"x":-60,"y":30},"height":2.5,"power":106,"hours":9},{"name":"pump","at":{"x":-520,"y":-380},"height":2.5,"power":96,"hours":10,"min_hours":10}],"barriers":[{"name":"bund","from":{"x":-160,"y":40},"to":{"x":-110,"y":110},"height":5},{"name":"bund","from":{"x":-110,"y":110},"to":{"x":-30,"y":140},"height":5},{"name":"bund","from":{"x":-30,"y":140},"to":{"x":60,"y":130},"height":5},{"name":"bund","from":{"x":60,"y":130},"to":{"x":130,"y":80},"height":5}],"losses":{"distance":[{"m":1,"db":8},{"m":10,"db":28},{"m":25,"db":36},{"m":50,"db":42},{"m":100,"db":48},{"m":200,"db":54},{"m":400,"db":60},{"m":800,"db":66},{"m":1600,"db":72},{"m":3200,"db":78}],"path":[{"m":0,"db":5},{"m":0.1,"db":10},{"m":0.5,"db":15},{"m":2,"db":20}]}}
{"call":"home","name":"Hill Farm","at":{"x":520,"y":60},"height":1.5}
{"call":"schedule","homes":[{"name":"Rose Cottage","at":{"x":-40,"y":380},"height":1.5},{"name":"Hill Farm","at":{"x":520,"y":60},"height":1.5}]}
{"call":"raise","barrier":"bund","max_height":10,"homes":[{"name":"The Lodge","at":{"x":-40,"y":220},"height":4.5}]}
{"call":"map","x":-768,"y":-768,"columns":6,"rows":5,"side":256,"finest":4,"margin":0.5,"height":1.5}
