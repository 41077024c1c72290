{"program":"game","is_complete":true,"budget":41943040,"sampling":{"longest_ms":1000,"min_windows":3},"is_undersampled":false,"cold_files":[{"name":"/game/movies.pak","loaded":33554432,"touched_in_discarded":false}],"cold_other":[],"scenes":[{"name":"forest","verdict":"within_budget","is_undersampled":false,"visits":1,"played_ms":3000,"watched_ms":3000,"discarded_windows":0,"loaded":125829120,"touched":30408704,"unmeasured":0,"unread_windows":0,"curve":[{"window_ms":100,"windows":3,"lasted_ms":100,"touched":13631488},{"window_ms":1000,"windows":3,"lasted_ms":1000,"touched":30408704}],"cold":[{"name":"/game/movies.pak","loaded":33554432,"touched_in_discarded":false}],"regions":[{"name":"[heap]","loaded":67108864,"curve":[10485760,20971520]},{"name":"/game/movies.pak","loaded":33554432,"curve":[0,0]},{"name":"/game/level.pak","loaded":16777216,"curve":[2097152,6291456]},{"name":"/game/music.pak","loaded":8388608,"curve":[1048576,3145728]}]}]}
