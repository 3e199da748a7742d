// The limits on a request, where the library's own are too low.
import server/http

// For any route that reads a file. The fullest has 1.6 million periods, which take a development
// build over a second and about 200 MB. The rest is for slower machines, and for someone whose
// points come from several files.
pub const for_files: http.Options = http.Options { cpu: 10s, memory: 1 << 30 }
