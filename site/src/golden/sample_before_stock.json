{"styles":[
  {"id":4,"name":"Harbor bath","target":{"steps":500,"unit":"gsm"},"quantity":12000,"loom":1,"towel":{"width":70.0,"length":140.0,"pile":{"count":16,"plies":1},"ground":{"count":20,"plies":2},"weft":{"count":14,"plies":1},"ends":12,"picks":18,"loop_height":4.76,"border":5.0,"end_hem":2.5,"side_hem":1.5,"length_shrinkage":6.0,"width_shrinkage":8.0,"washing_loss":7.0,"hemming_loss":1.0},"open":{"measure":"loop_height"},"locked":[{"measure":"width"},{"measure":"length"}]},
  {"id":5,"name":"Harbor hand","target":{"steps":500,"unit":"gsm"},"quantity":18000,"loom":1,"towel":{"width":50.0,"length":90.0,"pile":{"count":16,"plies":1},"ground":{"count":20,"plies":2},"weft":{"count":14,"plies":1},"ends":12,"picks":18,"loop_height":4.83,"border":4.0,"end_hem":2.5,"side_hem":1.5,"length_shrinkage":6.0,"width_shrinkage":8.0,"washing_loss":7.0,"hemming_loss":1.0},"open":{"measure":"loop_height"},"locked":[{"measure":"width"},{"measure":"length"}]},
  {"id":6,"name":"Harbor face","target":{"steps":540,"unit":"grams"},"quantity":30000,"loom":2,"towel":{"width":33.0,"length":33.0,"pile":{"count":16,"plies":1},"ground":{"count":20,"plies":2},"weft":{"count":14,"plies":1},"ends":12,"picks":18,"loop_height":5.36,"border":0.0,"end_hem":2.5,"side_hem":1.5,"length_shrinkage":6.0,"width_shrinkage":8.0,"washing_loss":7.0,"hemming_loss":1.0},"open":{"measure":"loop_height"},"locked":[{"measure":"width"},{"measure":"length"}]},
  {"id":7,"name":"Hotel bath","target":{"steps":1500,"unit":"pounds"},"quantity":9600,"loom":3,"towel":{"width":68.6,"length":137.2,"pile":{"count":20,"plies":2},"ground":{"count":20,"plies":2},"weft":{"count":14,"plies":1},"ends":11,"picks":18,"loop_height":4.50,"border":4.0,"end_hem":2.5,"side_hem":1.5,"length_shrinkage":6.0,"width_shrinkage":8.0,"washing_loss":7.0,"hemming_loss":1.0},"open":{"measure":"picks"},"locked":[{"measure":"width"},{"measure":"length"}]},
  {"id":8,"name":"Hotel pool","target":{"steps":500,"unit":"gsm"},"quantity":4800,"loom":3,"towel":{"width":90.0,"length":180.0,"pile":{"count":20,"plies":2},"ground":{"count":20,"plies":2},"weft":{"count":14,"plies":1},"ends":11,"picks":16,"loop_height":4.00,"border":0.0,"end_hem":2.5,"side_hem":1.5,"length_shrinkage":6.0,"width_shrinkage":8.0,"washing_loss":7.0,"hemming_loss":1.0},"open":"weight","locked":[{"measure":"width"},{"measure":"length"}]},
  {"id":9,"name":"Spa sheet","target":{"steps":700,"unit":"gsm"},"quantity":3000,"loom":1,"towel":{"width":100.0,"length":150.0,"pile":{"count":16,"plies":1},"ground":{"count":20,"plies":2},"weft":{"count":14,"plies":1},"ends":13,"picks":18,"loop_height":7.00,"border":6.0,"end_hem":2.5,"side_hem":1.5,"length_shrinkage":6.0,"width_shrinkage":8.0,"washing_loss":7.0,"hemming_loss":1.0},"open":{"measure":"loop_height"},"locked":[{"measure":"width"},{"measure":"length"}]}
],"looms":[
  {"id":1,"name":"Air-jet 260","reed":260.0,"selvage":2.0,"lane":1.0,"lowest_loop":3.00,"highest_loop":7.00,"fewest_picks":12,"most_picks":22,"most_border_picks":60,"fewest_ends":10,"most_ends":15,"coarsest":6,"finest":24},
  {"id":2,"name":"Rapier 220","reed":220.0,"selvage":2.0,"lane":1.0,"lowest_loop":3.00,"highest_loop":6.00,"fewest_picks":12,"most_picks":20,"most_border_picks":60,"fewest_ends":10,"most_ends":15,"coarsest":6,"finest":24},
  {"id":3,"name":"Rapier 340","reed":340.0,"selvage":2.0,"lane":1.0,"lowest_loop":3.00,"highest_loop":9.00,"fewest_picks":12,"most_picks":24,"most_border_picks":60,"fewest_ends":10,"most_ends":15,"coarsest":6,"finest":24}
],"mill":{"take_up":8.0,"draw_in":5.0,"warp_waste":3.0,"weft_waste":2.0,"tolerance":3.0},"next_id":10}
