.relay { max-width: 100%; height: auto; overflow-wrap: anywhere; white-space: normal }
