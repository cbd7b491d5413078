{"game":{"bank":{"stocks":[{"color":"green","value":25,"owned":150,"on_table":64},{"color":"black","value":100,"owned":150,"on_table":64},{"color":"purple","value":500,"owned":100,"on_table":64}],"players":8},"roster":{"names":["Ada","Bo","Cy","Di","Ed","Flo","Gus","Hal"],"knockouts":[{"seat":1,"at":"2027-03-01T11:12:00.000Z"}]},"evening":{"start":"2027-03-01T09:00:00.000Z","finish":"2027-03-01T13:00:00.000Z","level_minutes":20,"break_minutes":10},"opening":{"evening":{"start":"2027-03-01T09:00:00.000Z","finish":"2027-03-01T13:00:00.000Z","level_minutes":20,"break_minutes":10},"levels":[{"small_blind":25,"starts_at":"2027-03-01T09:00:00.000Z"},{"small_blind":50,"starts_at":"2027-03-01T09:20:00.000Z"},{"small_blind":75,"starts_at":"2027-03-01T09:40:00.000Z"},{"small_blind":100,"starts_at":"2027-03-01T10:10:00.000Z"},{"small_blind":150,"starts_at":"2027-03-01T10:30:00.000Z"},{"small_blind":200,"starts_at":"2027-03-01T10:50:00.000Z"},{"small_blind":300,"starts_at":"2027-03-01T11:20:00.000Z"},{"small_blind":400,"starts_at":"2027-03-01T11:40:00.000Z"},{"small_blind":600,"starts_at":"2027-03-01T12:00:00.000Z"},{"small_blind":800,"starts_at":"2027-03-01T12:30:00.000Z"},{"small_blind":1000,"starts_at":"2027-03-01T12:50:00.000Z"}]},"levels":[{"small_blind":25,"starts_at":"2027-03-01T09:00:00.000Z"},{"small_blind":50,"starts_at":"2027-03-01T09:20:00.000Z"},{"small_blind":75,"starts_at":"2027-03-01T09:40:00.000Z"},{"small_blind":100,"starts_at":"2027-03-01T10:10:00.000Z"},{"small_blind":150,"starts_at":"2027-03-01T10:30:00.000Z"},{"small_blind":200,"starts_at":"2027-03-01T10:50:00.000Z"}],"timer":{"ends_at":"2027-03-01T11:20:00.000Z"},"phase":{"exchanging":{"bank":{"stocks":[{"color":"green","value":25,"owned":150,"on_table":64},{"color":"black","value":100,"owned":150,"on_table":64},{"color":"purple","value":500,"owned":100,"on_table":64}],"players":8},"colors":1,"counts":[[9],null,null,null,null,null,null,null]}},"levels_since_break":0},"is_rehearsal":false,"seconds_skipped":0}
