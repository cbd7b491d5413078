{"game":{"bank":{"stocks":[{"color":"green","value":25,"owned":150,"on_table":24},{"color":"black","value":100,"owned":150,"on_table":34}],"players":2},"roster":{"names":["Seat 1","Seat 2"],"knockouts":[{"seat":0,"at":"2027-03-01T09:07:00.000Z"}]},"evening":{"start":"2027-03-01T09:00:00.000Z","finish":"2027-03-01T09:30:00.000Z","level_minutes":5,"break_minutes":10},"opening":{"evening":{"start":"2027-03-01T09:00:00.000Z","finish":"2027-03-01T09:30:00.000Z","level_minutes":5,"break_minutes":10},"levels":[{"small_blind":25,"starts_at":"2027-03-01T09:00:00.000Z"},{"small_blind":50,"starts_at":"2027-03-01T09:05:00.000Z"},{"small_blind":50,"starts_at":"2027-03-01T09:10:00.000Z"},{"small_blind":75,"starts_at":"2027-03-01T09:15:00.000Z"},{"small_blind":75,"starts_at":"2027-03-01T09:20:00.000Z"},{"small_blind":100,"starts_at":"2027-03-01T09:25:00.000Z"}]},"levels":[{"small_blind":25,"starts_at":"2027-03-01T09:00:00.000Z"},{"small_blind":50,"starts_at":"2027-03-01T09:05:00.000Z"}],"timer":{"ends_at":"2027-03-01T09:10:00.000Z"},"phase":"playing","levels_since_break":2},"is_rehearsal":false,"seconds_skipped":0}
