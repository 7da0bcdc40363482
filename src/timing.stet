// The time that's allowed for work which reads or tests every rule.
import server/http

// A transaction can't pause for other tasks. Ordinary rules take milliseconds, but the largest
// procedure takes several seconds under the slowest rules that can be saved.
pub const max_judging_time = 30s

// For the routes that may take as long as a submission.
pub const slow_route = http.Options { cpu: max_judging_time, time_limit: 60s }
