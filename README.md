# Rays Where the Noise Is

An HTTP render coordinator that merges samples from friends' computers, and sends further work to
the parts of the picture that remain noisy.
