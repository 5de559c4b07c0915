small { white-space: normal }
