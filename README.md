# Workshop hours

A TCP server that credits apprentices with workshop hours, but only while their supervisor is also
connected and has room to oversee them.
