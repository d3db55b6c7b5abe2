gauge
bridge
