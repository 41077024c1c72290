{"program":"game","is_complete":true,"budget":41943040,"sampling":{"longest_ms":1000,"min_windows":3},"is_undersampled":false,"cold_files":[{"name":"/game/movies.pak","loaded":33554432,"touched_in_discarded":false}],"cold_other":[],"scenes":[{"name":"menu","verdict":"unknown","is_undersampled":true,"visits":1,"played_ms":2000,"watched_ms":2000,"discarded_windows":0,"loaded":100663296,"touched":4194304,"unmeasured":0,"unread_windows":0,"curve":[{"window_ms":1000,"windows":2,"lasted_ms":1000,"touched":4194304}],"cold":[],"regions":[{"name":"[heap]","loaded":67108864,"curve":[4194304]},{"name":"/game/movies.pak","loaded":33554432,"curve":[0]}]},{"name":"loading","verdict":"unknown","is_undersampled":true,"visits":1,"played_ms":2000,"watched_ms":2000,"discarded_windows":0,"loaded":100663296,"touched":9437184,"unmeasured":0,"unread_windows":0,"curve":[{"window_ms":1000,"windows":2,"lasted_ms":1000,"touched":9437184}],"cold":[],"regions":[{"name":"[heap]","loaded":67108864,"curve":[9437184]},{"name":"/game/movies.pak","loaded":33554432,"curve":[0]}]}]}
