{"volume":"52,5","turnovers":"1.2","devices":[{"name":"Heater","least_flow":"4","head":"0.2"}],"motor":"stepped","top_speed":"2900","middle_speed":"1450","low_speed":"900","watts":"750","flow_unit":"liters_a_minute","pressure_unit":"bar","points":[{"flow":"0","pressure":"1,8"},{"flow":"200","pressure":"1.5"},{"flow":"380","pressure":"0.5"}],"pipes":[{"name":"Main","size":"mm63","meters":"30","lines":"2","fittings":[["elbow","7"],["check_valve","1"]]}],"lift":"0.5","filter_flow":"16","clean_loss":"0.25","dirty_loss":"0.6","tariff":"periods","flat_price":"0.16","period_prices":[["cheap","0.08"],["middle","0.13"],["peak","0.21"]],"hourly_prices":["0,100","0,101","0,102","0,103","0,104","0,105","0,106","0,107","0,108","0,109","0,110","0,111","0,112","0,113","0,114","0,115","0,116","0,117","0,118","0,119","0,120","0,121","0,122","0,123"],"quiet_hours":[true,true,true,true,true,true,false,false,false,false,false,false,false,false,false,false,false,false,false,false,false,false,false,false],"habit_speed":"2900","habit_hours":[false,false,false,false,false,false,false,false,false,true,true,true,true,true,true,false,false,false,false,false,false,false,false,false]}
