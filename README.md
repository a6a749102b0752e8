# Color themes, checked together

An HTTP service that releases a family of color themes only after checking every one of them.
