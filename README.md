# Trending recipe searches

An HTTP service that finds unusually popular searches on a Japanese recipe site.
