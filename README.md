# Authorized Ad Resellers

An HTTP service that tracks whom publishers allow to sell their advertising space.
