.prose { white-space: pre-wrap; overflow-wrap: anywhere; line-height: 1.6 }
