// A generic function is proved for the types that the package gives it. These calls have the claims
// proved for ids that are Ints, Texts, or pairs of a Text and an Int. Users can't import this file.

import json { Json }
import ./telltale { Collection, Description }

pub type Call<Id> =
  | insert(Id, List<(Text, Text)>)
  | update(Id, List<(Text, Text)>)
  | remove(Id)
  | tidy
  | reload(List<(Id, List<(Text, Text)>)>)
  | retire(Text)
  | save
  | restore(Text)
  | describe(Id)
  | find(Description)
  | twins
  | inspect(Id)
  | compare(Id, Id)

pub fn with_ints(required: [Text], preferred: [Text], calls: [Call<Int>]) {
  make(required, preferred, calls)
}

pub fn with_texts(required: [Text], preferred: [Text], calls: [Call<Text>]) {
  make(required, preferred, calls)
}

pub fn with_pairs(required: [Text], preferred: [Text], calls: [Call<(Text, Int)>]) {
  make(required, preferred, calls)
}

fn make<Id: Key + Copy + Owned + Json>(required: [Text], preferred: [Text], calls: [Call<Id>]) {
  var collection = Collection<Id>.new(required, preferred)
  for call in calls {
    match call {
      :insert(id, attributes) => _ = collection.insert(id, attributes)
      :update(id, attributes) => _ = collection.update(id, attributes)
      :remove(id) => _ = collection.remove(id)
      :tidy => _ = collection.tidy()
      :reload(list) => _ = collection.reload(list)
      :retire(attribute) => _ = collection.retire(attribute)
      :save => _ = collection.save()
      :restore(text) => collection = Collection<Id>.restore(text)
      :describe(id) => _ = collection.describe(id)
      :find(description) => _ = collection.find(description)
      :twins => _ = collection.twins()
      :inspect(id) => _ = (collection.size(), collection.ids(), collection.attributes(id))
      :compare(a, b) => {
        proof if collection.has(a) and collection.has(b) {
          collection.only_twins_share_a_description(a, b)
        }
      }
    }
  }
}
