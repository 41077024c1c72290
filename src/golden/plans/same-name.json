{"program":"game","is_complete":true,"memory":104857600,"never_used":[{"name":"x.pak","size":52428800}],"scenes":[{"name":"menu","verdict":"too_big","is_undersampled":false,"loaded":177209344,"after":124780544,"unmeasured":0,"unread_windows":0,"unload":[{"name":"x.pak","size":52428800}],"stream":[{"name":"y.pak","size":60817408}]},{"name":"loading","verdict":"too_big","is_undersampled":true,"loaded":146800640,"after":146800640,"unmeasured":0,"unread_windows":0,"unload":[],"stream":[]},{"name":"credits","verdict":"unknown","is_undersampled":true,"loaded":null,"after":null,"unmeasured":0,"unread_windows":0,"unload":[],"stream":[]}]}
