.opener { width: 100% }

/* A time may have a date after it. */
.price dd { white-space: normal }
