small { white-space: normal; }
