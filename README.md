# Citation Index Releases

An HTTP service where curators merge and split duplicate scholarly records in private, and then
release editions with stable identifiers and explained changes in citation counts.
