{"program":"game","is_complete":false,"budget":41943040,"sampling":{"longest_ms":1000,"min_windows":3},"is_undersampled":false,"cold_files":[{"name":"/game/movies.pak","loaded":33554432,"touched_in_discarded":false}],"cold_other":[],"scenes":[{"name":"menu","verdict":"within_budget","is_undersampled":false,"visits":1,"played_ms":3000,"watched_ms":3000,"discarded_windows":0,"loaded":100663296,"touched":41943040,"unmeasured":0,"unread_windows":0,"curve":[{"window_ms":1000,"windows":3,"lasted_ms":1000,"touched":41943040}],"cold":[{"name":"/game/movies.pak","loaded":33554432,"touched_in_discarded":false}],"regions":[{"name":"[heap]","loaded":67108864,"curve":[41943040]},{"name":"/game/movies.pak","loaded":33554432,"curve":[0]}]}]}
