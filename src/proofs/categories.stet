// Proves that a well-formed document has a category, with the shape that the schema gives one.
part of categories

proof fn has_its_category(document: Document) {
  claim if structure.is_well_formed(document) {
    document.root().member("document")?.member("category") is some(category)
      and structure.has_shape(category, :string(:document_category))
  }

  prove if structure.is_well_formed(document) { structure.fits_its_slot(document.value(0)) }

  structure.required_members_are_there(document.root(), :advisory)
  if document.root().member("document") is some(inner) {
    structure.required_members_are_there(inner, :document)
  }
}
