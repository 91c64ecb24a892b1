// Limits that several routes share.
import server/http

// For a route that works through the whole cellar. These leave room for the largest sheet and the
// longest list that the quotas allow.
pub const whole_cellar = http.Options { memory: 2 << 30, cpu: 60s, time_limit: 2m }
