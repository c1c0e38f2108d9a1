// Proves that a well-formed document has a category, with the shape that the schema gives one.
part of categories

proof fn has_its_category(document: Document) {
  claim if structure.is_well_formed(document) {
    document.root().member("document")?.member("category") is some(category)
      and structure.has_shape(category, :string(:document_category))
  }

  prove if structure.is_well_formed(document) { structure.fits_its_slot(document.value(0)) }

  has_required(document.root(), :advisory, "document", :object(:document))
  if document.root().member("document") is some(inner) {
    has_required(inner, :document, "category", :string(:document_category))
  }
}

proof fn has_required(value: Value, object: Object, name: Str, shape: Shape) {
  require object.member(name) is some(member)
    and member.is_required
    and member.shape == shape
    and member.count is :one
  claim if structure.is_well_formed(value.document)
      and structure.has_shape(value, :object(object)) {
    value.member(name) is some(inner) and structure.has_shape(inner, shape)
  }
}
