# gauges

A worker that polls river gauges over HTTP and fills in missed observations.
