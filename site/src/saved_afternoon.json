{"seed":2027,"skill":"sharp","moves":[{"bribe":"ruby"},{"predict":[2,0,0,0]},{"play":[0,{"ink":"red","rank":5}]},{"play":[1,{"ink":"red","rank":3}]},{"play":[2,{"ink":"gold","rank":4}]},{"play":[3,{"ink":"green","rank":4}]},"gather",{"play":[0,{"ink":"gold","rank":5}]},{"play":[1,{"ink":"blue","rank":5}]},{"play":[2,{"ink":"red","rank":4}]},{"play":[3,{"ink":"red","rank":2}]},"gather",{"play":[0,{"ink":"green","rank":5}]},{"play":[1,{"ink":"green","rank":3}]},{"play":[2,{"ink":"gold","rank":2}]},{"play":[3,{"ink":"blue","rank":4}]},"gather",{"play":[0,{"ink":"blue","rank":2}]},{"play":[1,{"ink":"gold","rank":3}]},{"play":[2,{"ink":"red","rank":1}]},{"play":[3,{"ink":"green","rank":1}]},"gather",{"play":[0,{"ink":"blue","rank":3}]},{"play":[1,{"ink":"gold","rank":1}]},{"play":[2,{"ink":"blue","rank":1}]},{"play":[3,{"ink":"green","rank":2}]},"gather","next_deal",{"predict":[2,1,1,2]},{"play":[1,{"ink":"green","rank":5}]},{"play":[2,{"ink":"red","rank":5}]},{"play":[3,{"ink":"green","rank":4}]},{"play":[0,{"ink":"green","rank":2}]},"gather",{"play":[1,{"ink":"blue","rank":4}]},{"play":[2,{"ink":"gold","rank":5}]},{"play":[3,{"ink":"blue","rank":6}]},{"bribe":"amber"},{"play":[0,{"ink":"green","rank":3}]},"gather",{"play":[3,{"ink":"gold","rank":6}]},{"play":[0,{"ink":"red","rank":1}]},{"play":[1,{"ink":"red","rank":4}]},{"play":[2,{"ink":"blue","rank":3}]},"gather",{"play":[3,{"ink":"gold","rank":2}]},{"play":[0,{"ink":"red","rank":6}]},{"play":[1,{"ink":"gold","rank":1}]},{"play":[2,{"ink":"gold","rank":3}]},"gather",{"play":[0,{"ink":"green","rank":6}]},{"play":[1,{"ink":"gold","rank":4}]},{"play":[2,{"ink":"blue","rank":2}]},{"play":[3,{"ink":"red","rank":2}]},"gather",{"play":[0,{"ink":"blue","rank":1}]},{"play":[1,{"ink":"green","rank":1}]},{"play":[2,{"ink":"blue","rank":5}]},{"play":[3,{"ink":"red","rank":3}]},"gather","next_deal",{"predict":[2,2,3,0]},{"play":[2,{"ink":"blue","rank":6}]},{"play":[3,{"ink":"blue","rank":4}]},{"play":[0,{"ink":"blue","rank":5}]},{"play":[1,{"ink":"green","rank":5}]},"gather",{"play":[2,{"ink":"gold","rank":6}]},{"play":[3,{"ink":"red","rank":1}]},{"play":[0,{"ink":"red","rank":2}]},{"play":[1,{"ink":"green","rank":7}]},"gather",{"play":[1,{"ink":"red","rank":7}]},{"play":[2,{"ink":"gold","rank":4}]},{"play":[3,{"ink":"blue","rank":7}]},{"bribe":"emerald"},{"play":[0,{"ink":"red","rank":4}]},"gather",{"play":[1,{"ink":"gold","rank":2}]},{"play":[2,{"ink":"red","rank":3}]},{"play":[3,{"ink":"green","rank":2}]},{"play":[0,{"ink":"gold","rank":1}]},"gather",{"play":[1,{"ink":"blue","rank":1}]},{"play":[2,{"ink":"gold","rank":7}]},{"play":[3,{"ink":"gold","rank":5}]},{"play":[0,{"ink":"red","rank":5}]},"gather",{"play":[3,{"ink":"gold","rank":3}]},{"play":[0,{"ink":"green","rank":3}]},{"play":[1,{"ink":"green","rank":1}]},{"play":[2,{"ink":"red","rank":6}]},"gather",{"play":[3,{"ink":"green","rank":4}]},{"play":[0,{"ink":"green","rank":6}]},{"play":[1,{"ink":"blue","rank":3}]},{"play":[2,{"ink":"blue","rank":2}]},"gather","next_deal",{"predict":[2,3,3,1]},{"play":[3,{"ink":"green","rank":6}]},{"play":[0,{"ink":"gold","rank":2}]},{"play":[1,{"ink":"red","rank":5}]},{"play":[2,{"ink":"blue","rank":2}]},"gather",{"play":[3,{"ink":"blue","rank":5}]},{"play":[0,{"ink":"green","rank":2}]},{"play":[1,{"ink":"gold","rank":7}]},{"play":[2,{"ink":"red","rank":2}]},"gather",{"play":[1,{"ink":"red","rank":7}]},{"play":[2,{"ink":"blue","rank":4}]},{"play":[3,{"ink":"green","rank":5}]},{"play":[0,{"ink":"green","rank":3}]},"gather",{"play":[1,{"ink":"green","rank":8}]},{"play":[2,{"ink":"gold","rank":3}]},{"play":[3,{"ink":"blue","rank":7}]},{"bribe":"sapphire"},{"play":[0,{"ink":"green","rank":4}]},"gather",{"play":[1,{"ink":"red","rank":3}]},{"play":[2,{"ink":"gold","rank":6}]},{"play":[3,{"ink":"red","rank":1}]},{"play":[0,{"ink":"red","rank":6}]},"gather",{"play":[0,{"ink":"red","rank":8}]},{"play":[1,{"ink":"gold","rank":4}]},{"play":[2,{"ink":"green","rank":1}]},{"play":[3,{"ink":"gold","rank":1}]},"gather",{"play":[0,{"ink":"green","rank":7}]},{"play":[1,{"ink":"gold","rank":5}]},{"play":[2,{"ink":"gold","rank":8}]},{"play":[3,{"ink":"red","rank":4}]},"gather",{"play":[2,{"ink":"blue","rank":8}]},{"play":[3,{"ink":"blue","rank":1}]},{"play":[0,{"ink":"blue","rank":6}]},{"play":[1,{"ink":"blue","rank":3}]},"gather"]}
