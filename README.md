# Cashmere

A TCP server that collects fiber widths from instruments, and grades lots of cashmere.
