{"program":"game","is_complete":true,"budget":41943040,"sampling":{"longest_ms":1000,"min_windows":3},"is_undersampled":true,"cold_files":[],"cold_other":[],"scenes":[{"name":"menu","verdict":"unknown","is_undersampled":true,"visits":1,"played_ms":0,"watched_ms":0,"discarded_windows":0,"loaded":null,"touched":null,"unmeasured":0,"unread_windows":0,"curve":[{"window_ms":1000,"windows":0,"lasted_ms":null,"touched":null}],"cold":[],"regions":[]}]}
