# Iwi Registration Review

An HTTP service where an iwi's appointed elders verify applicants' whakapapa (lines of descent).
