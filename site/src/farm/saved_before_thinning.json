{"farm":{"stocks":{"goats":{"census":{"females":[72,62,56,48,38,24],"males":[70,18,8,4,0,0]},"feeding":{"grazing_grown":0.9,"grazing_young":0.5,"hay_kilograms":14},"breeding":{"age":1,"rate":65,"rate_after_dzud":25,"borrows_sire":false},"losses":{"ordinary_fed":4,"ordinary_unfed":12,"dzud_fed":16,"dzud_unfed":75,"first_winter":10},"protected":{"females":80,"males":8},"household_use":10,"trade":{"fiber_grams":420,"fiber_price":190000,"milk_liters":0,"milk_price":2000,"grown_price":70000,"young_price":35000,"upkeep":9000}},"sheep":{"census":{"females":[32,26,22,18,14,8],"males":[30,6,3,1,0,0]},"feeding":{"grazing_grown":1.0,"grazing_young":0.5,"hay_kilograms":10},"breeding":{"age":1,"rate":75,"rate_after_dzud":45,"borrows_sire":false},"losses":{"ordinary_fed":3,"ordinary_unfed":8,"dzud_fed":8,"dzud_unfed":35,"first_winter":8},"protected":{"females":50,"males":4},"household_use":14,"trade":{"fiber_grams":1300,"fiber_price":2500,"milk_liters":0,"milk_price":2500,"grown_price":180000,"young_price":90000,"upkeep":8000}},"cattle":{"census":{"females":[3,2,2,3,2,3],"males":[3,2,1,0,1,0]},"feeding":{"grazing_grown":6.0,"grazing_young":3.0,"hay_kilograms":220},"breeding":{"age":2,"rate":60,"rate_after_dzud":30,"borrows_sire":true},"losses":{"ordinary_fed":2,"ordinary_unfed":12,"dzud_fed":12,"dzud_unfed":60,"first_winter":6},"protected":{"females":6,"males":1},"household_use":1,"trade":{"fiber_grams":0,"fiber_price":0,"milk_liters":250,"milk_price":1500,"grown_price":1200000,"young_price":550000,"upkeep":40000}},"horses":{"census":{"females":[2,2,1,2,2,4],"males":[2,2,1,1,1,2]},"feeding":{"grazing_grown":7.0,"grazing_young":4.0,"hay_kilograms":30},"breeding":{"age":3,"rate":55,"rate_after_dzud":35,"borrows_sire":false},"losses":{"ordinary_fed":2,"ordinary_unfed":4,"dzud_fed":6,"dzud_unfed":20,"first_winter":6},"protected":{"females":5,"males":3},"household_use":1,"trade":{"fiber_grams":400,"fiber_price":10000,"milk_liters":60,"milk_price":3500,"grown_price":1200000,"young_price":500000,"upkeep":25000}}},"land":{"pasture":660,"hay_cut":14,"hay_for_sale":20,"hay_price":380000,"hay_that_keeps":60,"dzud_hay_multiple":4.0},"living_costs":28000000,"finances":{"savings":10000000,"debt":0,"most_owed":20000000,"interest":24,"forced_price":70,"sale_order":["horses","cattle","sheep","goats"]}},"draft":{"shares":{"goats":40,"sheep":36,"cattle":12,"horses":12},"years_to_get_there":3,"hay_bought":8},"dzud_year":5,"plans":[{"name":"As we are","plan":{"shares":{"goats":46,"sheep":20,"cattle":15,"horses":19},"years_to_get_there":3,"hay_bought":0}},{"name":"More cashmere","plan":{"shares":{"goats":62,"sheep":12,"cattle":12,"horses":14},"years_to_get_there":3,"hay_bought":0}},{"name":"Sheep and hay","plan":{"shares":{"goats":40,"sheep":36,"cattle":12,"horses":12},"years_to_get_there":3,"hay_bought":8}}],"opened":"Sheep and hay"}
