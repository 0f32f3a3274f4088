# Birthday Post to Neptune

A mail race among orbiting planets, for three to six friends, played over TCP.
